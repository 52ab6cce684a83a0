// The three public proofs show what follows from the claims on a cutting list. The rest is the
// arithmetic behind those proofs and claims.
part of cutting

// The harm would be a trim that changed the tube, or a saw cut beside a ragged edge. So at any
// place out to the ends of the trim, a piece is there just if its ply is at the nearest place on
// the finished tube. With no trim, the piece is where the ply is.
pub proof fn sawing_leaves_the_ply(cut: Cut, tube: Tube) {
  require is_laid_for_trim(cut, tube) and cut.ply.extent.to <= tube.length
  claim -tube.trim <= cut.from and cut.to <= tube.length + tube.trim
  claim every at in -tube.trim..tube.length + tube.trim {
    (cut.from <= at < cut.to) == cut.ply.extent.covers(at.clamp(0, tube.length - 1))
  }

  claim if tube.trim == 0 {
    cut.from == cut.ply.extent.from and cut.to == cut.ply.extent.to
  }
}

// The harm would be a piece that's too narrow somewhere between its widths. So take any place from
// one width to the next. The straight cut is wide enough there, over any wall beneath the piece.
pub proof fn straight_cuts_close(cut: Cut, next: Size, beneath: [Ply], shape: Mandrel, tube: Tube) {
  require is_laid_for_trim(cut, tube) and are_marked_out(cut, shape) and 1 <= next < cut.widths.size
  require every width in cut.widths { is_wide_enough(width, cut.ply, beneath, shape, tube) }

  spec start = cut.widths[next - 1]
  spec end = cut.widths[next]
  claim every along in start.at..=end.at, at in cut.from..cut.to {
    closes_between(
      start,
      end,
      along,
      cut.from,
      added_at(at, cut.ply, beneath, tube),
      shape,
      tube.overlap,
    )
  } by {
    no_bulge(start, end, along, cut.from, added_at(at, cut.ply, beneath, tube), shape, tube.overlap)
  }
}

// This is `closes` for the width `along` a piece that's laid at `from`, where it's cut straight
// from `start` to `end`. Both sides are multiplied by the distance between those, to keep them
// whole.
spec fn closes_between(
  start: Width,
  end: Width,
  along: Int,
  from: Int,
  wall: Int,
  shape: Mandrel,
  overlap: Int,
) -> Bool {
  (run, distance) = (shape.taper.to - shape.taper.from, end.at - start.at)
  tenths = start.tenths * (end.at - along) + end.tenths * (along - start.at)
  spare_microns = tenths * 100 - overlap * 1000 * distance
  spare_microns * 113 * run >= (bore(from + along, shape) + wall * run) * 355 * distance
}

// Widths grow as the wall thickens: where the mandrel is no smaller, no piece is narrower than one
// that it wholly covers. On a straight mandrel, that's everywhere.
pub proof fn widths_grow(
  cuts: [Cut],
  plies: [Ply],
  shape: Mandrel,
  tube: Tube,
  inner: Size,
  outer: Size,
) {
  require lists_once(cuts, plies) and inner < outer < cuts.size
  require are_wide_enough(cuts, plies, shape, tube)
  require waste_nothing(cuts, plies, shape, tube)
  require plies[outer].extent.from <= plies[inner].extent.from
  require plies[inner].extent.to <= plies[outer].extent.to
  claim every below in cuts[inner].widths {
    every above in cuts[outer].widths {
      if bore(laid_from(plies[inner], tube) + below.at, shape)
          <= bore(laid_from(plies[outer], tube) + above.at, shape) {
        below.tenths <= above.tenths
      }
    }
  } by {
    no_narrower(below, above, plies, inner, outer, shape, tube)
  }
}

// The wall that's laid at any place is the finished tube's, at the nearest place on it.
proof fn wall_runs_on(at: Int, nearest: Int, ply: Ply, beneath: [Ply], tube: Tube) {
  require every inner in beneath { inner.extent.to <= tube.length }
  require -tube.trim <= at < tube.length + tube.trim and nearest == at.clamp(0, tube.length - 1)

  claim added_at(at, ply, beneath, tube)
    == 2 * wall_microns_at(beneath, nearest) + ply.material.thickness.units
}

// A width that closes over the thickest wall closes over all of them.
proof fn thickest_decides(
  width: Width,
  ply: Ply,
  beneath: [Ply],
  thickest: Int,
  shape: Mandrel,
  tube: Tube,
) {
  spec from = laid_from(ply, tube)
  spec most = added_at(thickest, ply, beneath, tube)

  require ply.extent.to <= tube.length and ply.extent.covers(thickest)
  require every inner in beneath { inner.extent.to <= tube.length }
  require every at in ply.extent.from..ply.extent.to {
    wall_microns_at(beneath, at) <= wall_microns_at(beneath, thickest)
  }

  require closes(width.tenths, from + width.at, most, shape, tube.overlap)

  claim is_wide_enough(width, ply, beneath, shape, tube)

  wall_runs_on(thickest, thickest, ply, beneath, tube)
  prove every at in from..laid_to(ply, tube) { added_at(at, ply, beneath, tube) <= most } by {
    wall_runs_on(at, at.clamp(0, tube.length - 1), ply, beneath, tube)
  }
}

// Where there's no bend between two widths, the diameter changes evenly, as the cut does.
proof fn no_bulge(
  start: Width,
  end: Width,
  along: Int,
  from: Int,
  wall: Int,
  shape: Mandrel,
  overlap: Int,
) {
  spec left = from + start.at
  spec right = from + end.at

  require start.at <= along <= end.at
  require not (left < shape.taper.from < right or left < shape.taper.to < right)
  require closes(start.tenths, left, wall, shape, overlap)
  require closes(end.tenths, right, wall, shape, overlap)

  claim closes_between(start, end, along, from, wall, shape, overlap)

  spec behind = along - start.at
  spec ahead = end.at - along
  prove bore(from + along, shape) * (end.at - start.at)
    == bore(left, shape) * ahead + bore(right, shape) * behind
}

// Somewhere the inner piece only just closes, and the outer one closes over more wall there.
proof fn no_narrower(
  below: Width,
  above: Width,
  plies: [Ply],
  inner: Size,
  outer: Size,
  shape: Mandrel,
  tube: Tube,
) {
  require inner < outer < plies.size

  spec extent = plies[inner].extent
  spec place = laid_from(plies[inner], tube) + below.at
  spec other_place = laid_from(plies[outer], tube) + above.at

  require plies[outer].extent.from <= extent.from and extent.to <= plies[outer].extent.to
  require wastes_nothing(below, plies[inner], plies[..inner], shape, tube)
  require is_wide_enough(above, plies[outer], plies[..outer], shape, tube)

  claim if bore(place, shape) <= bore(other_place, shape) { below.tenths <= above.tenths }

  prove every at in extent.from..extent.to {
    wall = added_at(at, plies[inner], plies[..inner], tube)
    closes(below.tenths - 1, place, wall, shape, tube.overlap)
      or bore(place, shape) > bore(other_place, shape)
      or below.tenths <= above.tenths
  } by {
    spec thin = added_at(at, plies[inner], plies[..inner], tube)
    spec thick = added_at(at, plies[outer], plies[..outer], tube)
    more_needs_more(
      below.tenths - 1,
      place,
      thin,
      above.tenths,
      other_place,
      thick,
      shape,
      tube.overlap,
    )
  }
}

// A width that closes round more is greater than one that doesn't close round less.
proof fn more_needs_more(
  short: Int,
  place: Int,
  wall: Int,
  enough: Int,
  other_place: Int,
  thicker: Int,
  shape: Mandrel,
  overlap: Int,
) {
  claim if not closes(short, place, wall, shape, overlap)
      and closes(enough, other_place, thicker, shape, overlap)
      and wall <= thicker
      and bore(place, shape) <= bore(other_place, shape) {
    short < enough
  }
}
