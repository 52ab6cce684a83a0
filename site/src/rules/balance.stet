// A slanted ply makes a tube twist when it's pulled, unless a ply at the opposite angle cancels it.
import ./material { Material }
import ./ply { Ply }

pub type Balance = balanced | unbalanced | bare

// `wall` has the plies of one zone.
pub fn judge(wall: [Ply]) -> Balance {
  claim (result == :bare) == wall.is_empty()

  // The slanted plies pair off, one to one, within each material.
  claim if result == :balanced {
    every material: Material {
      every angle in 1..90 { pair_off(wall, material, angle) }
    }
  }

  claim (result == :unbalanced) == not all_pair_off(wall)
  claim if result == :unbalanced {
    any ply in wall {
      ply.angle % 90 != 0 and not pair_off(wall, ply.material, ply.angle)
    }
  }

  // A builder is never told that a wall is balanced when one of its plies would twist it unopposed.
  claim if result == :balanced {
    every ply in wall {
      ply.angle == 0
        or ply.angle == 90
        or any other in wall { other.angle == -ply.angle and other.material == ply.material }
    }
  }

  if wall.is_empty() { return :bare }
  has_surplus = wall.any(ply => ply.is_slanted() and alike(wall, ply) != opposite(wall, ply))
  prove every ply in wall {
    if all_pair_off(wall) and ply.is_slanted() { pair_off(wall, ply.material, ply.angle.abs()) }
  }

  if has_surplus { :unbalanced } else { :balanced }
}

// The slanted plies pair off, one to one, within each material.
pub spec fn all_pair_off(wall: [Ply]) -> Bool {
  every material: Material {
    every angle in 1..90 { pair_off(wall, material, angle) }
  }
}

spec fn pair_off(wall: [Ply], material: Material, angle: Int) -> Bool {
  wall.count(ply => ply.material == material and ply.angle == angle)
    == wall.count(ply => ply.material == material and ply.angle == -angle)
}

// The indexes of the plies that have no partner at `at`. Plies pair off from the mandrel outward,
// so those that are left over are the outermost of their kind.
pub fn unpartnered(plies: [Ply], at: Int) -> List<Size> {
  wall = plies.filter(ply => ply.extent.covers(at))
  var left_over = List<Size>(), depth = 0
  for index, ply in plies {
    if not ply.extent.covers(at) { continue }
    depth += 1
    if ply.is_slanted() and alike(wall[..depth], ply) > opposite(wall, ply) {
      left_over.push(index)
    }
  }

  left_over
}

fn alike(wall: [Ply], ply: Ply) -> Int {
  wall.count(other => other.material == ply.material and other.angle == ply.angle)
}

fn opposite(wall: [Ply], ply: Ply) -> Int {
  wall.count(other => other.material == ply.material and other.angle == -ply.angle)
}
