// Where many plies end together, the wall has a sharp step that cracks can start from.
import ./ply { Ply }
import ./tube { Tube }

// A stretch that's too crowded, from its first edge to its last. They may be the same.
pub data Place { from: Int, to: Int }

// Any number of plies may end at the tube's own ends, so those don't count.
pub fn ends_in(ply: Ply, place: Place, tube: Tube) -> Bool {
  (first, last) = (max(place.from, 1), min(place.to, tube.length - 1))
  first <= ply.extent.from <= last or first <= ply.extent.to <= last
}

pub fn find(plies: [Ply], tube: Tube) -> List<Place> {
  claim miss_nothing(result, plies, tube)
  claim raise_no_false_alarm(result, plies, tube)

  var places = List<Place>()
  for at in 1..tube.length {
    invariant every place in places { place.from < at and is_crowded_from(place.from, plies, tube) }

    if not has_edge(plies, at) { continue }
    reach = Place { from: at, to: at + tube.ending_within }
    if plies.count(ply => ends_in(ply, reach, tube)) > tube.most_ending {
      add_place(edit places, Place { from: at, to: last_edge(plies, reach, tube) })
    }
  }

  places
}

// Wherever too many plies end within reach of an edge, that edge is in one of the places.
pub spec fn miss_nothing(places: [Place], plies: [Ply], tube: Tube) -> Bool {
  every at in 1..tube.length {
    if is_crowded_from(at, plies, tube) {
      any place in places { place.from <= at <= place.to }
    }
  }
}

// Each place starts with too many.
pub spec fn raise_no_false_alarm(places: [Place], plies: [Ply], tube: Tube) -> Bool {
  every place in places { is_crowded_from(place.from, plies, tube) }
}

spec fn is_crowded_from(start: Int, plies: [Ply], tube: Tube) -> Bool {
  (any ply in plies { ply.extent.from == start or ply.extent.to == start })
    and plies.count(
      ply => is_near(ply.extent.from, start, tube) or is_near(ply.extent.to, start, tube)
    ) > tube.most_ending
}

spec fn is_near(at: Int, start: Int, tube: Tube) -> Bool {
  start <= at <= start + tube.ending_within and at < tube.length
}

fn has_edge(plies: [Ply], at: Int) -> Bool {
  plies.any(ply => ply.extent.from == at or ply.extent.to == at)
}

fn last_edge(plies: [Ply], reach: Place, tube: Tube) -> Int {
  var at = min(reach.to, tube.length - 1)
  while at > reach.from and not has_edge(plies, at) { at -= 1 }
  at
}

// Places that share an edge are joined, so that each is reported once.
fn add_place(edit places: List<Place>, place: Place) {
  if places.last() is some(last) and place.from <= last.to {
    places[places.size - 1].to = max(last.to, place.to)
  } else {
    places.push(place)
  }
}
