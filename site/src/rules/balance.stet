// A slanted ply makes a tube twist when it's pulled, unless a ply at the opposite angle cancels it.
import ./material { Material }
import ./ply { Ply }

part proofs/balance

pub type Balance = balanced | unbalanced | bare

// `wall` has the plies of one zone.
pub fn judge(wall: [Ply]) -> Balance {
  claim (result == :bare) == wall.is_empty()

  // The slanted plies pair off, one to one, within each material.
  claim if result == :balanced {
    every material: Material {
      every angle in 1..90 { pair_off(wall, material, angle) }
    }
  }

  claim (result == :unbalanced) == not all_pair_off(wall)
  claim if result == :unbalanced {
    any ply in wall {
      ply.angle % 90 != 0 and not pair_off(wall, ply.material, ply.angle)
    }
  }

  // A builder is never told that a wall is balanced when one of its plies would twist it unopposed.
  claim if result == :balanced {
    every ply in wall {
      ply.angle == 0
        or ply.angle == 90
        or any other in wall { other.angle == -ply.angle and other.material == ply.material }
    }
  }

  if wall.is_empty() { return :bare }
  has_surplus = wall.any(ply => ply.is_slanted() and alike(wall, ply) != opposite(wall, ply))
  prove every ply in wall {
    if all_pair_off(wall) and ply.is_slanted() { pair_off(wall, ply.material, ply.angle.abs()) }
  }

  if has_surplus { :unbalanced } else { :balanced }
}

// The slanted plies pair off, one to one, within each material.
pub spec fn all_pair_off(wall: [Ply]) -> Bool {
  every material: Material {
    every angle in 1..90 { pair_off(wall, material, angle) }
  }
}

spec fn pair_off(wall: [Ply], material: Material, angle: Int) -> Bool {
  wall.count(ply => ply.material == material and ply.angle == angle)
    == wall.count(ply => ply.material == material and ply.angle == -angle)
}

// The indexes of the plies that have no partner at `at`. Plies pair off from the mandrel outward,
// so those that are left over are the outermost of their kind.
pub fn unpartnered(plies: [Ply], at: Int) -> List<Size> {
  claim result == left_over_at(plies, at)

  // Some ply is named just when the wall there doesn't pair off.
  claim result.is_empty()
    == all_pair_off(plies.filter(ply => ply.extent.from <= at and at < ply.extent.to))

  wall = plies.filter(ply => ply.extent.covers(at))
  var left_over = List<Size>(), depth = 0
  for index, ply in plies {
    invariant depth <= wall.size
    invariant wall[..depth] == plies[..index].filter(inner => inner.extent.covers(at))
    invariant left_over == range_list(0, index).filter(i => is_left_over(i, plies, at))

    if not ply.extent.covers(at) { continue }
    depth += 1
    prove wall[..depth] == plies[..index + 1].filter(inner => inner.extent.covers(at))
    prove alike(wall[..depth], ply) == count_at(plies[..index + 1], at, ply.material, ply.angle)
    prove opposite(wall, ply) == count_at(plies, at, ply.material, -ply.angle)
    prove is_left_over(index, plies, at)
      == (ply.is_slanted() and alike(wall[..depth], ply) > opposite(wall, ply))
    if ply.is_slanted() and alike(wall[..depth], ply) > opposite(wall, ply) {
      left_over.push(index)
    }
  }

  proof pairs_leave_none(plies, at)
  proof none_left_means_pairs(plies, at)
  left_over
}

pub spec fn left_over_at(plies: [Ply], at: Int) -> [Int] {
  range_list(0, plies.size).filter(index => is_left_over(index, plies, at))
}

// Counting from the mandrel, this ply is one more of its kind than there are partners for.
spec fn is_left_over(index: Int, plies: [Ply], at: Int) -> Bool {
  ply = plies.get(index) else return false
  ply.extent.from <= at < ply.extent.to
    and ply.angle % 90 != 0
    and count_at(plies[..index + 1], at, ply.material, ply.angle)
      > count_at(plies, at, ply.material, -ply.angle)
}

spec fn count_at(plies: [Ply], at: Int, material: Material, angle: Int) -> Int {
  plies
    .filter(ply => ply.extent.from <= at and at < ply.extent.to)
    .count(ply => ply.material == material and ply.angle == angle)
}

fn alike(wall: [Ply], ply: Ply) -> Int {
  wall.count(other => other.material == ply.material and other.angle == ply.angle)
}

fn opposite(wall: [Ply], ply: Ply) -> Int {
  wall.count(other => other.material == ply.material and other.angle == -ply.angle)
}
