import ./rules/helpers { Sketch, code_from, report_for }

// The sheet as a spreadsheet reads it, without its headings.
fn downloaded(code: Str) -> List<Text> {
  csv.rows(as_csv(report_for(code).cuts), ',')[1..].map(cells => cells.join(" "))
}

test "a hoop ply is downloaded as 90°, and a slanted one with its sign" {
  expect downloaded("90/-90/0/TW -89 @599..600") == [
    "1 SM 90 0 600 600 99.7",
    "2 SM 90 0 600 600 100.5",
    "3 SM 0 0 600 600 101.3",
    "4 TW -89 599 600 1 102.3",
  ]
  expect downloaded("") == []
}

test "the download reads back as the pieces, with nothing added to a cell" (
  sketches: List<Sketch>,
) {
  code = code_from(sketches)
  expect downloaded(code) == report_for(code).cuts.map(cut => {
    (from, to) = (cut.ply.extent.from, cut.ply.extent.to)
    width = "{cut.greatest() / 10}.{cut.greatest() % 10}"
    "{cut.number} {cut.ply.material.code} {cut.ply.angle} {from} {to} {to - from} {width}"
  })
}

test "each piece counts toward its own material, once" (sketches: List<Sketch>) {
  cuts = report_for(code_from(sketches)).cuts
  totals = usage(cuts)
  expect totals.sum(total => total.pieces) == cuts.size
  for total in totals {
    own = cuts.filter(cut => cut.ply.material.code == total.material)
    square_millimeters = own.sum(cut => F64(cut.ply.extent.length()) * F64(cut.greatest()) / 10.0)
    expect total.pieces == own.size
    expect total.square_meters.is_near(square_millimeters / 1e6, 1e-9)
  }
}
