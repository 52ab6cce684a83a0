// Why some ply is left over just when a wall doesn't pair off.
part of balance

proof fn pairs_leave_none(plies: [Ply], at: Int) {
  spec wall = plies.filter(ply => ply.extent.from <= at and at < ply.extent.to)
  claim if all_pair_off(wall) { left_over_at(plies, at).is_empty() }

  if all_pair_off(wall) {
    prove every i in 0..plies.size { not is_left_over(i, plies, at) } by {
      if plies[i].angle % 90 != 0 {
        prove count_at(plies[..i + 1], at, plies[i].material, plies[i].angle)
          <= count_at(plies, at, plies[i].material, plies[i].angle)
      }
    }
  }
}

proof fn none_left_means_pairs(plies: [Ply], at: Int) {
  spec wall = plies.filter(ply => ply.extent.from <= at and at < ply.extent.to)
  claim if left_over_at(plies, at).is_empty() { all_pair_off(wall) }

  if left_over_at(plies, at).is_empty() {
    prove every material: Material {
      every angle in 1..90 { pair_off(wall, material, angle) }
    } by {
      has_partners(plies, plies.size, at, material, angle)
      has_partners(plies, plies.size, at, material, -angle)
    }
  }
}

// If no ply is left over, the innermost plies of one kind never outnumber their partners.
proof fn has_partners(plies: [Ply], inner: Int, at: Int, material: Material, angle: Int) {
  require 0 <= inner <= plies.size and angle % 90 != 0
  require every i in 0..plies.size { not is_left_over(i, plies, at) }
  claim count_at(plies[..inner], at, material, angle) <= count_at(plies, at, material, -angle)

  if inner > 0 { has_partners(plies, inner - 1, at, material, angle) }
}
