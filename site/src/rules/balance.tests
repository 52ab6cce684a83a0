import ./helpers { Sketch, plies_from, plies_of }
import ./zones

fn balance_of(code: Str) -> Balance { judge(plies_of(code)) }

test "plies along and round the tube need no partner" {
  expect balance_of("0/90/-90/0") == :balanced
  expect balance_of("") == :bare
}

test "a partner has the opposite angle and the same material, at any depth" {
  expect balance_of("45/0/90/-45") == :balanced
  expect balance_of("45/-30") == :unbalanced
  expect balance_of("45/HM -45") == :unbalanced
  expect balance_of("[45/0]s") == :unbalanced
}

test "one ply can't be the partner of two" {
  expect balance_of("45/-45/45") == :unbalanced
  expect unpartnered(plies_of("45/-45/45"), 0) == [2]
}

test "a partner that has ended doesn't count" {
  plies = plies_of("0 @0..50/45/-45 @0..100")
  expect unpartnered(plies, 99) == [] and unpartnered(plies, 100) == [1]
}

test "taking away the plies that are named leaves the rest in pairs" (sketches: List<Sketch>) {
  plies = plies_from(sketches)
  for zone in zones.split(plies, 600) {
    named = unpartnered(plies, zone.extent.from)
    expect named.is_empty() == (judge(zone.plies) != :unbalanced)

    var rest = List<Ply>()
    for index, ply in plies {
      if not named.has(index) { rest.push(ply) }
    }

    expect judge(zones.wall_at(rest, zone.extent.from)) != :unbalanced
  }
}
