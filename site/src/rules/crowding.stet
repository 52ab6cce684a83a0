// Where many plies end together, the wall has a sharp step that cracks can start from.
import ./ply { Ply }
import ./tube { Tube }

// A stretch that's too crowded, from its first edge to its last. They may be the same.
pub data Place { from: Int, to: Int }

// Any number of plies may end at the tube's own ends, so those don't count.
pub fn ends_in(ply: Ply, place: Place, tube: Tube) -> Bool {
  (first, last) = (max(place.from, 1), min(place.to, tube.length - 1))
  first <= ply.extent.from <= last or first <= ply.extent.to <= last
}

pub fn find(plies: [Ply], tube: Tube) -> List<Place> {
  claim miss_nothing(result, plies, tube)
  claim raise_no_false_alarm(result, plies, tube)
  claim are_apart(result)

  var places = List<Place>()
  for at in 1..tube.length {
    invariant every place in places { place.from < at }
    invariant every start in 1..at { is_handled(start, places, plies, tube) }
    invariant raise_no_false_alarm(places, plies, tube)
    invariant are_apart(places)

    if not has_edge(plies, at) { continue }
    reach = Place { from: at, to: at + tube.ending_within }
    if plies.count(ply => ends_in(ply, reach, tube)) > tube.most_ending {
      place = Place { from: at, to: last_edge(plies, reach, tube) }

      // The new place is sound by itself, so the proof only has to follow how it's joined.
      prove is_crowded_from(at, plies, tube) and holds_reach(place, at, plies, tube)
      prove is_sound(place, plies, tube)
      add_place(edit places, place)
    }
  }

  places
}

// Wherever too many plies end within reach of an edge, one place has that edge and all the others
// that are in its reach.
pub spec fn miss_nothing(places: [Place], plies: [Ply], tube: Tube) -> Bool {
  every start in 1..tube.length { is_handled(start, places, plies, tube) }
}

spec fn is_handled(start: Int, places: [Place], plies: [Ply], tube: Tube) -> Bool {
  if not is_crowded_from(start, plies, tube) { return true }
  any place in places { holds_reach(place, start, plies, tube) }
}

spec fn holds_reach(place: Place, start: Int, plies: [Ply], tube: Tube) -> Bool {
  place.from <= start <= place.to and every at in start..tube.length {
    if is_edge(at, plies) and is_near(at, start, tube) { at <= place.to }
  }
}

pub spec fn raise_no_false_alarm(places: [Place], plies: [Ply], tube: Tube) -> Bool {
  every place in places { is_sound(place, plies, tube) }
}

// It starts with too many and stops at an edge, and all of it is in reach of too many.
spec fn is_sound(place: Place, plies: [Ply], tube: Tube) -> Bool {
  0 < place.from <= place.to < tube.length
    and is_crowded_from(place.from, plies, tube)
    and is_edge(place.to, plies)
    and every at in place.from..=place.to { is_in_a_crowd(at, plies, tube) }
}

// They're in order along the tube, and no edge is in two of them.
pub spec fn are_apart(places: [Place]) -> Bool {
  every later in 0..places.size {
    every earlier in 0..later { places[earlier].to < places[later].from }
  }
}

// The harm would be a sharp step that nobody is told of. So lay a ruler of the shop's distance
// anywhere on the tube. If too many plies end along it, each of those edges is in a place.
pub proof fn no_step_is_hidden(start: Int, places: [Place], plies: [Ply], tube: Tube) {
  require miss_nothing(places, plies, tube) and start > 0
  require count_near(start, plies, tube) > tube.most_ending
  claim every at in start..tube.length {
    if at <= start + tube.ending_within and is_edge(at, plies) {
      any place in places { place.from <= at <= place.to }
    }
  }

  decreases tube.length - start

  // Slide the ruler along until it starts at an edge, which loses none of the others.
  if not is_edge(start, plies) { no_step_is_hidden(start + 1, places, plies, tube) }
}

spec fn is_in_a_crowd(at: Int, plies: [Ply], tube: Tube) -> Bool {
  any start in 1..tube.length {
    is_crowded_from(start, plies, tube) and is_near(at, start, tube)
  }
}

spec fn is_crowded_from(start: Int, plies: [Ply], tube: Tube) -> Bool {
  is_edge(start, plies) and count_near(start, plies, tube) > tube.most_ending
}

spec fn count_near(start: Int, plies: [Ply], tube: Tube) -> Int {
  plies.count(ply => is_near(ply.extent.from, start, tube) or is_near(ply.extent.to, start, tube))
}

spec fn is_edge(at: Int, plies: [Ply]) -> Bool {
  any ply in plies { ply.extent.from == at or ply.extent.to == at }
}

spec fn is_near(at: Int, start: Int, tube: Tube) -> Bool {
  start <= at <= start + tube.ending_within and at < tube.length
}

fn has_edge(plies: [Ply], at: Int) -> Bool {
  plies.any(ply => ply.extent.from == at or ply.extent.to == at)
}

fn last_edge(plies: [Ply], reach: Place, tube: Tube) -> Int {
  var at = min(reach.to, tube.length - 1)
  while at > reach.from and not has_edge(plies, at) { at -= 1 }
  at
}

// Places that share an edge are joined, so that each is reported once.
fn add_place(edit places: List<Place>, place: Place) {
  if places.last() is some(last) and place.from <= last.to {
    places[places.size - 1].to = max(last.to, place.to)
  } else {
    places.push(place)
  }
}
