// A stack is a layup as it's written, with its shorthand. Expanding it gives the plies in the order
// that they're laid, from the mandrel outward.
import ./ply { Extent, Ply, Span }

pub type Stack =
  | single(Ply)
  | sequence(List<Stack>)
  | repeat(Stack, Size)
  | mirror(Stack)
  // The last ply is the middle of the mirror, so it's laid only once.
  | odd_mirror(Stack)
  // A patch has an extent for each of its plies, which differ if it's stepped.
  | patch(Stack, List<Extent>, Span)

// What the shorthand means.
pub spec fn written_order(stack: Stack) -> [Ply] {
  match stack {
    :single(ply) => [ply]
    :sequence(parts) => parts.flat_map(part => written_order(part))
    :repeat(part, times) => copies(written_order(part), times)
    :mirror(part) => written_order(part) + written_order(part).reversed()
    :odd_mirror(part) => {
      half = written_order(part)
      if half.is_empty() { half } else { half + half[..half.size - 1].reversed() }
    }
    :patch(part, extents, code) => {
      whole = written_order(part)
      range_list(0, whole.size)
        .map(i => Ply { ..whole[i], extent: extents.get(i) else whole[i].extent, patch_code: code })
    }
  }
}

spec fn copies(plies: [Ply], times: Int) -> [Ply] {
  claim result.size == plies.size * max(times, 0)
  claim every ply in result { plies.has(ply) }

  if times <= 0 { [] } else { copies(plies, times - 1) + plies }
}

pub fn expand(stack: Stack) -> List<Ply> {
  claim result == written_order(stack)

  match stack {
    :single(ply) => [ply]
    :sequence(parts) => {
      var plies = List<Ply>()
      for part in parts { plies.append(expand(part)) }
      plies
    }
    :repeat(part, times) => repeated(expand(part), times)
    :mirror(part) => mirrored(expand(part), shares_middle: false)
    :odd_mirror(part) => mirrored(expand(part), shares_middle: true)
    :patch(part, extents, code) => patched(expand(part), extents, code)
  }
}

fn repeated(plies: [Ply], times: Size) -> List<Ply> {
  claim result == copies(plies, times)

  // No ply is lost or gained.
  claim result.size == plies.size * times

  var all = List<Ply>()
  for _ in 0..times { all.extend(plies) }
  all
}

fn mirrored(half: [Ply], shares_middle: Bool = false) -> List<Ply> {
  // It starts as it's written, and reads the same from the outside in as from the inside out.
  claim half.is_prefix_of(result)
  claim every i in 0..result.size { result[i] == result[result.size - 1 - i] }

  var all = List<Ply>()
  all.extend(half)
  reflected = if shares_middle and not half.is_empty() { half[..half.size - 1] } else { half }
  all.append(reflected.reversed())
  all
}

fn patched(take plies: List<Ply>, extents: [Extent], code: Span) -> List<Ply> {
  for i in 0..plies.size {
    plies[i].extent = extents[i]
    plies[i].patch_code = code
  }

  plies
}
