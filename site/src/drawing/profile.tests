import ../rules/helpers { Sketch, code_from, report_for }

fn outlines(code: Str) -> List<Text> {
  of(report_for(code)).bands.map(band => shapes.points_text(band.outline))
}

test "a ply drapes over the square end of a patch" {
  expect outlines("0 @0..100/90") == [
    "0,0 100,0 100,125 0,125",
    "0,125 100,125 100,125 107.2,0 600,0 600,125 107.2,125 100,250 100,250 0,250",
  ]
}

test "a ply lies flat over two patches that meet" {
  expect of(report_for("0 @0..100/0 @100..end/90")).top == 250
}

test "each ply is drawn over its own extent, at its own height" (sketches: List<Sketch>) {
  report = report_for(code_from(sketches))
  profile = of(report)
  expect profile.bands.map(band => band.ply) == report.plies
  for band in profile.bands {
    xs = band.outline.map(point => point.x)
    expect xs.min() == F64(band.ply.extent.from) and xs.max() == F64(band.ply.extent.to)
    expect band.outline.all(point => point.y <= F64(profile.top))

    at = band.middle.x.floor().to_int_clamped()
    under =
      report.plies[..band.index].filter(ply => ply.extent.covers(at)).sum(ply => ply.microns())
    expect band.middle.y == F64(under) + F64(band.ply.microns()) / 2.0
  }
}

expect ticks(620, 8) == [0, 100, 200, 300, 400, 500, 600]
expect ticks(1875, 4) == [0, 500, 1000, 1500] and ticks(0, 4) == [0]
