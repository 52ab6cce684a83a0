// The arithmetic behind the claims on widths.
part of cutting

// A width that closes over the thickest wall closes over all of them.
proof fn thickest_decides(
  width: Width,
  ply: Ply,
  beneath: [Ply],
  thickest: Int,
  shape: Mandrel,
  overlap: Int,
) {
  spec place = ply.extent.from + width.at
  spec most = added_at(thickest, ply, beneath)

  require every at in ply.extent.from..ply.extent.to { added_at(at, ply, beneath) <= most }
  require closes(width.tenths, place, most, shape, overlap)

  claim is_wide_enough(width, ply, beneath, shape, overlap)

  prove every at in ply.extent.from..ply.extent.to {
    closes(width.tenths, place, added_at(at, ply, beneath), shape, overlap)
  } by {
    mul_monotonic(added_at(at, ply, beneath), most, shape.taper.length())
  }
}

// Where there's no bend between two widths, the diameter changes evenly, as the cut does.
proof fn no_bulge(
  start: Width,
  end: Width,
  along: Int,
  from: Int,
  wall: Int,
  shape: Mandrel,
  overlap: Int,
) {
  spec left = from + start.at
  spec right = from + end.at

  require start.at <= along <= end.at
  require not (left < shape.taper.from < right or left < shape.taper.to < right)
  require closes(start.tenths, left, wall, shape, overlap)
  require closes(end.tenths, right, wall, shape, overlap)

  claim closes_between(start, end, along, from, wall, shape, overlap)

  spec run = shape.taper.to - shape.taper.from
  spec behind = along - start.at
  spec ahead = end.at - along
  prove bore(from + along, shape) * (end.at - start.at)
    == bore(left, shape) * ahead + bore(right, shape) * behind
  mul_monotonic(
    (bore(left, shape) + wall * run) * 355,
    (start.tenths * 100 - overlap * 1000) * 113 * run,
    ahead,
  )
  mul_monotonic(
    (bore(right, shape) + wall * run) * 355,
    (end.tenths * 100 - overlap * 1000) * 113 * run,
    behind,
  )
}

// A width that closes round more is greater than one that doesn't close round less.
proof fn more_needs_more(
  short: Int,
  place: Int,
  wall: Int,
  enough: Int,
  other_place: Int,
  thicker: Int,
  shape: Mandrel,
  overlap: Int,
) {
  claim if not closes(short, place, wall, shape, overlap)
      and closes(enough, other_place, thicker, shape, overlap)
      and wall <= thicker
      and bore(place, shape) <= bore(other_place, shape) {
    short < enough
  }
}
