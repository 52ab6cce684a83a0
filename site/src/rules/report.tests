import ./helpers { report_for, test_tube }

// The full ply is wrapped at 30.125 mm, and the patch at 30.35 mm. With their overlaps, they're
// 99.640 and 100.347 mm wide, and weigh 19.430 and 16.056 g for each meter.
test "each zone is weighed with its own plies, and their overlaps" {
  report = report_for("0/HM 0 @0..200")
  expect report.zones.map(zone => zone.grams.to_fixed(3)) == ["7.097", "7.772"]
  expect report.zones.map(zone => zone.grams_per_meter().to_fixed(2)) == ["35.49", "19.43"]
  expect report.grams().to_fixed(3) == "14.869"
  expect (report.thinnest(), report.thickest()) == (125, 225)
}

// The zones' areas are 97.389 and 47.909 mm², so each kN stretches them by 0.015797 and 0.064224
// mm.
test "zones stretch as springs in a row" {
  expect report_for("0x4/0x4 @0..200").end_to_end_stiffness()?.to_fixed(2) == "12.50"
  expect report_for("0 @0..200").end_to_end_stiffness() is none
}

test "each zone is judged by itself" {
  report = report_for("45 @0..400/-45 @0..200")
  expect report.zones.map(zone => zone.balance) == [:balanced, :unbalanced, :bare]
}

// One wrap at 300.125 mm is 942.87 mm, and each ply over it needs 0.785 mm more.
test "the longest and widest tube is reported to its far end, with its whole overlap" {
  largest = Tube { ..test_tube, length: 3000, mandrel: 300, overlap: 100 }
  report = report_for("0/0x3 @2999..end", tube: largest)
  expect report.cuts.map(cut => cut.greatest()) == [10_429, 10_437, 10_445, 10_453]
  expect report.zones.map(zone => zone.extent.to) == [2999, 3000]
  expect report.crowded == [Place { from: 2999, to: 2999 }]
}
