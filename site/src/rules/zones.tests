import ./helpers { plies_of }

fn outline(code: Str) -> List<Text> {
  split(plies_of(code), 600).map(zone => {
    angles = zone.plies.map(ply => "{ply.angle}").join("/")
    "{zone.extent.from}..{zone.extent.to} [{angles}]"
  })
}

test "a new zone starts wherever a ply starts or stops" {
  expect outline("0/45 @0..200/30 @100..200/90")
    == ["0..100 [0/45/90]", "100..200 [0/45/30/90]", "200..600 [0/90]"]
}

test "a stretch with no plies is a zone too" {
  expect outline("") == ["0..600 []"]
  expect outline("0 @1..599") == ["0..1 []", "1..599 [0]", "599..600 []"]
}

expect [name(0), name(25), name(26), name(27), name(52)] == ["A", "Z", "AA", "AB", "BA"]

// The page finds the open zone by its name.
test "no two of the 401 zones that a tube can have share a name" {
  expect Set.of(List.filled_by(401, index => name(index))).size == 401
}
