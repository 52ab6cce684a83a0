// A zone is a stretch of the tube along which the wall doesn't change.
import ./ply { Extent, Ply, Position }

pub data Zone { extent: Extent, plies: List<Ply> }

// The plies that a pin would pass through in the millimeter that starts at `at`, innermost first.
pub fn wall_at(plies: [Ply], at: Int) -> List<Ply> { plies.filter(ply => ply.extent.covers(at)) }

pub fn split(plies: [Ply], length: Position) -> List<Zone> {
  claim cover(result.map(zone => zone.extent), length)
  claim every zone in result { is_wall_along(zone.plies, zone.extent, plies) }

  // A stretch of the same wall is never split in two.
  claim every zone in result { stops_at_an_edge(zone.extent, plies, length) }

  var zones = List<Zone>(), from: Position = 0
  while from < length {
    to = next_edge(plies, from, length)
    zones.push(Zone { extent: Extent { from, to }, plies: wall_at(plies, from) })
    from = to
  }

  zones
}

// They run from one end of the tube to the other, with no gap and no overlap.
pub spec fn cover(extents: [Extent], length: Int) -> Bool {
  if extents.is_empty() { return length == 0 }
  extents[0].from == 0
    and extents[extents.size - 1].to == length
    and every i in 1..extents.size { extents[i].from == extents[i - 1].to }
}

// It has just the plies that are there, in their order, at every millimeter of the extent.
pub spec fn is_wall_along(wall: [Ply], extent: Extent, plies: [Ply]) -> Bool {
  every at in extent.from..extent.to {
    wall == plies.filter(ply => ply.extent.from <= at and at < ply.extent.to)
  }
}

pub spec fn stops_at_an_edge(extent: Extent, plies: [Ply], length: Int) -> Bool {
  extent.to == length
    or any ply in plies { ply.extent.from == extent.to or ply.extent.to == extent.to }
}

// The first place past `after` where a ply starts or stops, or else `limit`.
pub fn next_edge(plies: [Ply], after: Position, limit: Position) -> Position {
  require after < limit
  claim after < result <= limit
  claim result == limit or any ply in plies { ply.extent.from == result or ply.extent.to == result }
  claim every ply in plies {
    not (after < ply.extent.from < result) and not (after < ply.extent.to < result)
  }

  var nearest = limit
  for ply in plies {
    if after < ply.extent.from < nearest { nearest = ply.extent.from }
    if after < ply.extent.to < nearest { nearest = ply.extent.to }
  }

  nearest
}

// Zones are named as a spreadsheet's columns are: A to Z, and then AA.
pub fn name(index: Size) -> Text {
  letter = "{Char(u8('A' + index % 26))}"
  if index < 26 { letter } else { name(index / 26 - 1) + letter }
}
