import ./helpers {
  Sketch, TaperSketch, code_from, trimmed_down_tube, head_tube, report_for, tapered, test_tube,
}
import ./tube { ShortLength }

// The full ply is wrapped at 30.125 mm, and the patch at 30.35 mm. With their overlaps, they're
// 99.640 and 100.347 mm wide, and weigh 19.430 and 16.056 g for each meter.
test "each zone is weighed with its own plies, and their overlaps" {
  report = report_for("0/HM 0 @0..200")
  expect report.zones.map(zone => zone.grams.to_fixed(3)) == ["7.097", "7.772"]
  expect report.zones.map(zone => zone.grams_per_meter().to_fixed(2)) == ["35.49", "19.43"]
  expect report.grams().to_fixed(3) == "14.869"
  expect (report.thinnest(), report.thickest()) == (125, 225)
}

// The zones' areas are 97.389 and 47.909 mm², so each kN stretches them by 0.015797 and 0.064224
// mm.
test "zones stretch as springs in a row" {
  expect report_for("0x4/0x4 @0..200").end_to_end_stiffness()?.to_fixed(2) == "12.50"
  expect report_for("0 @0..200").end_to_end_stiffness() is none
}

test "each zone is judged by itself" {
  report = report_for("45 @0..400/-45 @0..200")
  expect report.zones.map(zone => zone.balance) == [:balanced, :unbalanced, :bare]
}

// One wrap at 300.125 mm is 942.87 mm, and each ply over it needs 0.785 mm more.
test "the longest and widest tube is reported to its far end, with its whole overlap" {
  largest = Tube { ..test_tube, length: 3000, mandrel: 300, overlap: 100 }
  report = report_for("0/0x3 @2999..end", tube: largest)
  expect report.cuts.map(cut => cut.greatest()) == [10_429, 10_437, 10_445, 10_453]
  expect report.zones.map(zone => zone.extent.to) == [2999, 3000]
  expect report.crowded == [Place { from: 2999, to: 2999 }]
}

test "a trimmed tube's zones, weight and edges are those of the finished tube" {
  plain = report_for("0/90", tube: trimmed_down_tube)
  expect plain.zones.map(zone => zone.extent) == [Extent { from: 0, to: 620 }]
  expect plain.grams().to_fixed(1) == "33.3"

  patched = report_for("0/90 @0..100/0 @1..619/90 @end-80..end", tube: trimmed_down_tube)
  expect patched.grams().to_fixed(1) == "38.1"
  expect report_for("0/0x3 @0..90 step 15", tube: trimmed_down_tube).crowded == []

  head = report_for("0/90 @0..40/0 @80..end", tube: Tube { ..head_tube, trim: 15 })
  expect head.grams().to_fixed(1) == "7.1"
}

test "the trim changes nothing in a report but its pieces" (
  sketches: List<Sketch>,
  taper: TaperSketch,
  trim: ShortLength,
) {
  (code, finished) = (code_from(sketches), tapered(test_tube, taper))
  plain = report_for(code, tube: finished)
  trimmed = report_for(code, tube: Tube { ..finished, trim })
  expect trimmed.mandrel == plain.mandrel and trimmed.plies == plain.plies
  expect trimmed.zones == plain.zones and trimmed.crowded == plain.crowded
}
