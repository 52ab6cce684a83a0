import ./rules/helpers {
  Sketch, code_from, trimmed_down_tube, head_tube, report_for, stay, test_tube,
}
import ./rules/tube { Tube }

// The sheet as a spreadsheet reads it, without its headings.
fn downloaded(code: Str) -> List<Text> {
  csv.rows(as_csv(report_for(code)), ',')[1..].map(cells => cells.join(" "))
}

test "a hoop ply is downloaded as 90°, and a slanted one with its sign" {
  expect downloaded("90/-90/0/TW -89 @599..600") == [
    "1 SM 90 0 600 600 99.7",
    "2 SM 90 0 600 600 100.5",
    "3 SM 0 0 600 600 101.3",
    "4 TW -89 599 600 1 102.3",
  ]
  expect downloaded("") == []
}

test "the download reads back as the pieces, with nothing added to a cell" (
  sketches: List<Sketch>,
) {
  code = code_from(sketches)
  expect downloaded(code) == report_for(code).cuts.map(cut => {
    (from, to) = (cut.ply.extent.from, cut.ply.extent.to)
    width = "{cut.greatest() / 10}.{cut.greatest() % 10}"
    "{cut.number} {cut.ply.material.code} {cut.ply.angle} {from} {to} {to - from} {width}"
  })
}

test "each piece counts toward its own material, once" (sketches: List<Sketch>) {
  cuts = report_for(code_from(sketches)).cuts
  totals = usage(cuts)
  expect totals.sum(total => total.pieces) == cuts.size
  for total in totals {
    own = cuts.filter(cut => cut.ply.material.code == total.material)
    square_millimeters = own.sum(cut => F64(cut.ply.extent.length()) * F64(cut.greatest()) / 10.0)
    expect total.pieces == own.size
    expect total.square_meters.is_near(square_millimeters / 1e6, 1e-9)
  }
}

fn lines_for(tube: Tube, code: Str) -> List<Text> {
  as_csv(report_for(code, tube: tube)).lines().map(line => Text(line))
}

test "a tapered tube's sheet has four pairs of columns, with the unused ones empty" {
  expect lines_for(head_tube, "0/90 @0..40/0 @80..end") == [
    "Ply,Material,Angle,From mm,To mm,Length mm,At 1 mm,Width 1 mm,At 2 mm,Width 2 mm,At 3 mm,Width 3 mm,At 4 mm,Width 4 mm",
    "1,SM,0,0,160,160,0,112.3,40,112.3,120,143.7,160,143.7",
    "2,SM,90,0,40,40,0,113.0,40,113.0,,,,",
    "3,SM,0,80,160,80,0,128.8,40,144.5,80,144.5,,",
  ]
}

test "an end diameter that equals the first leaves the sheet as it was" {
  straight = Tube { ..test_tube, length: 620, mandrel: 42 }
  for tube in [straight, Tube { ..straight, end_diameter: 42, taper_from: 500, taper_to: 100 }] {
    expect lines_for(tube, "0/90") == [
      "Ply,Material,Angle,From mm,To mm,Length mm,Width mm",
      "1,SM,0,0,620,620,137.4",
      "2,SM,90,0,620,620,138.2",
    ]
  }
}

// The head tube's piece is 40 mm at 112.3, 80 mm at a mean of 128 and 40 mm at 143.7.
test "a material's total is the area of its shapes" {
  expect usage(report_for("0x8", tube: stay).cuts)[0].square_meters.to_fixed(3) == "0.257"
  expect usage(report_for("0", tube: head_tube).cuts)[0].square_meters.is_near(0.02048, 1e-12)
}

// The writer quotes a row that has a minus sign, so these are read back as cells.
fn cells_of(tube: Tube, code: Str) -> List<Text> {
  csv.rows(as_csv(report_for(code, tube: tube)), ',').map(cells => cells.join(","))
}

test "a trimmed tube's sheet has each piece as it's cut and laid, in the same columns" {
  expect cells_of(trimmed_down_tube, "0/90 @0..100/0 @1..619/90 @end-80..end") == [
    "Ply,Material,Angle,From mm,To mm,Length mm,Width mm",
    "1,SM,0,-20,640,660,137.4",
    "2,SM,90,-20,100,120,138.2",
    "3,SM,0,1,619,618,139.0",
    "4,SM,90,540,640,100,139.0",
  ]
  expect cells_of(Tube { ..head_tube, trim: 15 }, "0/90 @0..40/0 @80..end")[1..] == [
    "1,SM,0,-15,175,190,0,112.3,55,112.3,135,143.7,190,143.7",
    "2,SM,90,-15,40,55,0,113.0,55,113.0,,,,",
    "3,SM,0,80,175,95,0,128.8,40,144.5,95,144.5,,",
  ]
}

test "a material's total includes the trim" {
  for (tube, code, total) in [
    (trimmed_down_tube, "0/90", "0.182"),
    (trimmed_down_tube, "0/90 @0..100/0 @1..619/90 @end-80..end", "0.207"),
    (Tube { ..head_tube, trim: 15 }, "0/90 @0..40/0 @80..end", "0.044"),
  ] {
    expect usage(report_for(code, tube: tube).cuts)[0].square_meters.to_fixed(3) == total
  }
}
