import ./helpers { Sketch, plies_from, plies_of, test_tube }

fn places(code: Str, tube: Tube = test_tube) -> Text {
  find(plies_of(code), tube).map(place => "{place.from}..{place.to}").join(" ")
}

test "two plies may end together, but not three" {
  expect places("±45 @0..100") == ""
  expect places("0x3 @0..100") == "100..100"
  expect places("0x3 @0..100", tube: Tube { ..test_tube, most_ending: 3 }) == ""
}

test "the tube's own ends are never crowded" {
  expect places("0x9") == "" and places("0x9/0 @1..599") == ""
}

test "plies that start count as well as those that stop" {
  expect places("0x3 @100..200") == "100..100 200..200"
  expect places("±45 @0..100/0 @100..end") == "100..100"
}

test "edges are together if they're no further apart than the shop allows" {
  expect places("±45 @0..100/0 @0..105") == "100..105"
  expect places("±45 @0..100/0 @0..106") == ""
  expect places("±45 @0..100/0 @0..101", tube: Tube { ..test_tube, ending_within: 0 }) == ""
}

test "a tiny patch is one ply, though both of its edges are near" {
  expect places("±45 @100..102") == ""
}

test "a run of close steps is one place" { expect places("0x8 @0..100 step 2") == "86..100" }

test "every edge in a crowded stretch is in a place" (sketches: List<Sketch>) {
  plies = plies_from(sketches)
  found = find(plies, test_tube)
  for start in 90..320 {
    near = plies
      .map(ply => [Int(ply.extent.from), ply.extent.to].filter(at => start <= at <= start + 5))
      .filter(edges => not edges.is_empty())
    if near.size <= 2 { continue }
    for at in near.flat_map(edges => edges) {
      expect found.count(place => place.from <= at <= place.to) == 1
    }
  }
}
