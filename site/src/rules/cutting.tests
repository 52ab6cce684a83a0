import ./helpers { Sketch, plies_from, plies_of, test_tube }

fn widths(code: Str) -> List<Int> { list(plies_of(code), test_tube).map(cut => cut.width) }

// On a 30 mm mandrel, plies of 0.125 mm are wrapped at 30.125, 30.375 and 30.625 mm. Times pi,
// those are 94.64, 95.43 and 96.21 mm, to which the overlap adds 5.
test "each ply is wider than the one beneath, and is rounded up" {
  expect widths("0/90/0") == [997, 1005, 1013]
}

test "a ply is cut for the thickest place that it passes over" {
  expect widths("0 @599..600/0") == [997, 1005]
  expect widths("0 @0..100/0 @100..200/0") == [997, 997, 1005]
  expect widths("0x2 @0..100/0 @100..600") == [997, 1005, 997]
}

test "a ply is always wider than one that it wholly covers" (sketches: List<Sketch>) {
  cuts = list(plies_from(sketches), test_tube)
  for i, outer in cuts {
    for inner in cuts[..i] {
      (a, b) = (inner.ply.extent, outer.ply.extent)
      if b.from <= a.from and a.to <= b.to { expect outer.width > inner.width }
    }
  }
}
