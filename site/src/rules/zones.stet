// A zone is a stretch of the tube along which the wall doesn't change.
import ./ply { Extent, Ply, Position }

pub data Zone { extent: Extent, plies: List<Ply> }

// The plies that a pin would pass through in the millimeter that starts at `at`, innermost first.
pub fn wall_at(plies: [Ply], at: Int) -> List<Ply> { plies.filter(ply => ply.extent.covers(at)) }

pub fn split(plies: [Ply], length: Position) -> List<Zone> {
  // The zones run from one end of the tube to the other, with no gap and no overlap.
  claim result.is_empty() == (length == 0)
  claim if length > 0 {
    result[0].extent.from == 0 and result[result.size - 1].extent.to == length
  }

  claim every i in 1..result.size { result[i].extent.from == result[i - 1].extent.to }

  // Each has just the plies that are there, in their order, at every millimeter of it.
  claim every zone in result { is_true_to(zone, plies) }

  var zones = List<Zone>(), from: Position = 0
  while from < length {
    to = next_edge(plies, from, length)
    zones.push(Zone { extent: Extent { from, to }, plies: wall_at(plies, from) })
    from = to
  }

  zones
}

spec fn is_true_to(zone: Zone, plies: [Ply]) -> Bool {
  every at in zone.extent.from..zone.extent.to {
    zone.plies == plies.filter(ply => ply.extent.from <= at and at < ply.extent.to)
  }
}

// The first place past `after` where a ply starts or stops, or else `limit`.
pub fn next_edge(plies: [Ply], after: Position, limit: Position) -> Position {
  require after < limit
  claim after < result <= limit
  claim every ply in plies {
    not (after < ply.extent.from < result) and not (after < ply.extent.to < result)
  }

  var nearest = limit
  for ply in plies {
    if after < ply.extent.from < nearest { nearest = ply.extent.from }
    if after < ply.extent.to < nearest { nearest = ply.extent.to }
  }

  nearest
}

// Zones are named as a spreadsheet's columns are: A to Z, and then AA.
pub fn name(index: Size) -> Text {
  letter = "{Char(u8('A' + index % 26))}"
  if index < 26 { letter } else { name(index / 26 - 1) + letter }
}
