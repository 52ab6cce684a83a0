import math
import ./helpers {
  Sketch, TaperSketch, diameter_at, trimmed_down_tube, head_tube, plies_from, plies_of, report_for,
  stay, tapered, test_tube,
}
import ./tube { Diameter, ShortLength, Tube }

fn cuts_on(tube: Tube, plies: [Ply]) -> List<Cut> { list(plies, mandrel.of(tube), tube) }

fn widths(code: Str) -> List<Int> {
  cuts_on(test_tube, plies_of(code)).map(cut => cut.greatest())
}

// On a 30 mm mandrel, plies of 0.125 mm are wrapped at 30.125, 30.375 and 30.625 mm. Times pi,
// those are 94.64, 95.43 and 96.21 mm, to which the overlap adds 5.
test "each ply is wider than the one beneath, and is rounded up" {
  expect widths("0/90/0") == [997, 1005, 1013]
}

test "a ply is cut for the thickest place that it passes over" {
  expect widths("0 @599..600/0") == [997, 1005]
  expect widths("0 @0..100/0 @100..200/0") == [997, 997, 1005]
  expect widths("0x2 @0..100/0 @100..600") == [997, 1005, 997]
}

test "a ply is always wider than one that it wholly covers" (sketches: List<Sketch>) {
  cuts = cuts_on(test_tube, plies_from(sketches))
  for i, outer in cuts {
    for inner in cuts[..i] {
      (a, b) = (inner.ply.extent, outer.ply.extent)
      if b.from <= a.from and a.to <= b.to { expect outer.greatest() > inner.greatest() }
    }
  }
}

// Each piece's widths, as in "997@0 557@400".
fn marks(tube: Tube, code: Str) -> List<Text> {
  report_for(code, tube: tube).cuts
    .map(cut => cut.widths.map(width => "{width.tenths}@{width.at}").join(" "))
}

test "a piece on a taper has a width at each end, over the thickest wall anywhere beneath it" {
  eight = marks(stay, "0x8")
  expect eight[0] == "997@0 557@400" and eight[7] == "1052@0 612@400"
  expect marks(stay, "0/90x2 @100..200/TW 0")[1..]
    == ["895@0 785@100", "903@0 793@100", "1023@0 583@400"]
}

test "it has one at each bend that's strictly inside it, measured from its own start" {
  expect marks(head_tube, "0/90 @0..40/0 @80..end")
    == ["1123@0 1123@40 1437@120 1437@160", "1130@0 1130@40", "1288@0 1445@40 1445@80"]
  expect marks(Tube { ..head_tube, taper_to: 90 }, "0") == ["1123@0 1123@40 1437@90 1437@160"]
}

// One wrap of 94.7 mm goes round 30,143.944 microns. At 1 mm along, these plies are wrapped at
// 30,143.94 and 30,143.95.
test "a diameter isn't rounded to the micron" {
  slight = Tube { ..test_tube, mandrel: 30.018, taper_to: 100 }
  expect marks(Tube { ..slight, end_diameter: 30.112 }, "0 @1..2")[0].starts_with("997@0")
  expect marks(Tube { ..slight, end_diameter: 30.113 }, "0 @1..2")[0].starts_with("998@0")
}

// Where each piece is laid.
fn places(tube: Tube, code: Str) -> List<(Int, Int)> {
  report_for(code, tube: tube).cuts.map(cut => (cut.from, cut.to))
}

test "a piece runs on by the trim at each end that its ply reaches, and at no other edge" {
  expect places(trimmed_down_tube, "0/90 @0..100/0 @1..619/90 @end-80..end/0 @0..620")
    == [(-20, 640), (-20, 100), (1, 619), (540, 640), (-20, 640)]
}

test "a step is taken on the finished tube, and may bring a ply to its end" {
  expect places(trimmed_down_tube, "0x3 @0..90 step 15") == [(-20, 90), (-20, 75), (-20, 60)]
  expect places(trimmed_down_tube, "0x2 @15..100 step -15") == [(15, 100), (-20, 115)]
}

test "a trimmed piece's widths are measured from its own start" {
  expect marks(Tube { ..head_tube, trim: 15 }, "0/90 @0..40/0 @80..end")
    == ["1123@0 1123@55 1437@135 1437@190", "1130@0 1130@55", "1288@0 1445@40 1445@95"]
}

test "a taper that runs to the tube's ends bends there, and doesn't go on into the trim" {
  expect marks(Tube { ..stay, trim: 100 }, "0") == ["997@0 997@100 557@500 557@600"]
}

// How wide a piece is `along` millimeters from its start, once it's been cut from width to width.
fn as_cut(cut: Cut, along: F64) -> F64 {
  next = cut.widths.find_where(width => F64(width.at) > along) else cut.widths.size - 1
  (start, end) = (cut.widths[next - 1], cut.widths[next])
  share = (along - F64(start.at)) / F64(end.at - start.at)
  (F64(start.tenths) * (1.0 - share) + F64(end.tenths) * share) / 10.0
}

test "cut straight between its widths, a piece closes all along, and no width is too large" (
  sketches: List<Sketch>,
  first: Diameter,
  taper: TaperSketch,
  trim: ShortLength,
) {
  tube = tapered(Tube { ..test_tube, mandrel: first, trim }, taper)

  // This is the wall as it's laid up, so the finished tube starts at `trim`.
  var walls = List.filled(trim + tube.length + trim, 0.0)
  for cut in cuts_on(tube, plies_from(sketches)) {
    var from: Int = cut.ply.extent.from, to: Int = cut.ply.extent.to
    if from == 0 { from -= trim }
    if to == tube.length { to += trim }
    expect (cut.from, cut.to) == (from, to)

    depth = F64(cut.ply.microns()) / 1000.0
    thickest = walls[trim + from..trim + to].max() else panic("a ply has a length")
    for width in cut.widths {
      wrap = 355.0 / 113.0 * (diameter_at(F64(from + width.at), tube) + 2.0 * thickest + depth)
      expect wrap + 5.0 - 1e-9 < F64(width.tenths) / 10.0 < wrap + 5.1
    }

    var area = 0.0
    for at in from..to {
      for place in [F64(at), F64(at) + 0.5, F64(at) + 1.0] {
        wrap = math.pi * (diameter_at(place, tube) + 2.0 * walls[trim + at] + depth)
        expect as_cut(cut, place - F64(from)) >= wrap + 5.0
      }

      area += as_cut(cut, F64(at - from) + 0.5) / 1e6
      walls[trim + at] += depth
    }

    expect cut.square_meters().is_near(area, 1e-9)
  }
}
