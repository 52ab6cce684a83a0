// The cutting list says how large a piece to cut for each ply. proofs/cutting.stet has the harms
// that its claims rule out, and the arithmetic behind them.
import fields
import ./mandrel { Mandrel }
import ./ply { Ply }
import ./tube { ShortLength, Tube }
import ./zones

part proofs/cutting

// A width in tenths of a millimeter, `at` millimeters from the piece's own start.
pub data Width { at: Int, tenths: Int }

pub Width is fields.Fields

// Plies are numbered from 1, at the mandrel. A piece is cut straight from each width to the next.
// It's laid between `from` and `to`, which are measured from the finished tube's start, and are
// past its ends if there's a trim.
pub data Cut { number: Int, ply: Ply, from: Int, to: Int, widths: List<Width> }
  where widths.size >= 2

pub fn Cut.length(self) -> Int { @to - @from }

// In tenths of a millimeter. On a straight mandrel, the piece is this wide all along.
pub fn Cut.greatest(self) -> Int {
  claim every width in @widths { width.tenths <= result }
  claim any width in @widths { width.tenths == result }

  @widths.map(width => width.tenths).max() else panic("a piece has a width")
}

pub fn Cut.square_meters(self) -> F64 {
  var doubled = 0
  for i in 1..@widths.size {
    (start, end) = (@widths[i - 1], @widths[i])
    doubled += (end.at - start.at) * (start.tenths + end.tenths)
  }

  F64(doubled) / 20_000_000.0
}

pub fn list(plies: [Ply], shape: Mandrel, tube: Tube) -> List<Cut> {
  proved require every ply in plies { ply.extent.to <= tube.length }
  claim lists_once(result, plies)
  claim every cut in result { is_laid_for_trim(cut, tube) and are_marked_out(cut, shape) }
  claim are_wide_enough(result, plies, shape, tube)
  claim waste_nothing(result, plies, shape, tube)

  var cuts = List<Cut>()
  for i, ply in plies { cuts.push(piece_for(ply, plies[..i], shape, tube)) }
  cuts
}

fn piece_for(ply: Ply, beneath: [Ply], shape: Mandrel, tube: Tube) -> Cut {
  proved require ply.extent.to <= tube.length
  proved require every inner in beneath { inner.extent.to <= tube.length }
  claim result.number == beneath.size + 1 and result.ply == ply
  claim is_laid_for_trim(result, tube) and are_marked_out(result, shape)
  claim every width in result.widths { is_wide_enough(width, ply, beneath, shape, tube) }
  claim every width in result.widths { wastes_nothing(width, ply, beneath, shape, tube) }

  from: Int = if ply.extent.from == 0 { -tube.trim } else { ply.extent.from }
  to: Int = if ply.extent.to == tube.length { tube.length + tube.trim } else { ply.extent.to }

  // A trimmed end has the wall of the tube's own end, so it's never the thickest place.
  thickest = thickest_place(beneath, ply)
  under = wall_microns_at(beneath, thickest)
  widths = shape.stations(from, to).map(place => Width {
    at: place - from,
    tenths: width_over(under, ply, place, shape, tube.overlap),
  })

  proof wall_runs_on(thickest, thickest, ply, beneath, tube)
  prove every width in widths { is_wide_enough(width, ply, beneath, shape, tube) } by {
    thickest_decides(width, ply, beneath, thickest, shape, tube)
  }

  prove every width in widths {
    not closes(
      width.tenths - 1,
      from + width.at,
      added_at(thickest, ply, beneath, tube),
      shape,
      tube.overlap,
    )
  }

  Cut { number: beneath.size + 1, ply, from, to, widths }
}

// The width that a ply needs at `place`, over `under` microns of wall. It's wrapped at the middle
// of its thickness, which is neither stretched nor squeezed.
fn width_over(under: Int, ply: Ply, place: Int, shape: Mandrel, overlap: ShortLength) -> Int {
  spec wall = 2 * under + ply.material.thickness.units
  claim closes(result, place, wall, shape, overlap)
  claim not closes(result - 1, place, wall, shape, overlap)

  scale = shape.taper.length()
  diameter = shape.scaled_diameter(place) + (2 * under + ply.microns()) * scale
  (diameter * 355).ceil_div(113 * 100 * scale) + overlap * 10
}

// How thick these plies are together, in the millimeter that starts at `at`.
fn wall_microns_at(plies: [Ply], at: Int) -> Int {
  plies.sum(ply => if ply.extent.covers(at) { ply.microns() } else { 0 })
}

// Where, along `ply`, the wall beneath it is thickest.
fn thickest_place(beneath: [Ply], ply: Ply) -> Int {
  claim ply.extent.covers(result)
  claim every at in ply.extent.from..ply.extent.to {
    wall_microns_at(beneath, at) <= wall_microns_at(beneath, result)
  }

  var thickest = ply.extent.from, from = ply.extent.from
  while from < ply.extent.to {
    if wall_microns_at(beneath, from) > wall_microns_at(beneath, thickest) { thickest = from }
    from = zones.next_edge(beneath, from, ply.extent.to)
  }

  thickest
}

// The rest of this file says what the claims mean, and shares no code with what's above.

// Every ply is listed once, in the order that it's laid.
pub spec fn lists_once(cuts: [Cut], plies: [Ply]) -> Bool {
  cuts.size == plies.size and every i, cut in cuts { cut.number == i + 1 and cut.ply == plies[i] }
}

// A piece runs on by the trim at each end of the tube that its ply reaches, and nowhere else.
pub spec fn is_laid_for_trim(cut: Cut, tube: Tube) -> Bool {
  cut.from == laid_from(cut.ply, tube) and cut.to == laid_to(cut.ply, tube)
}

spec fn laid_from(ply: Ply, tube: Tube) -> Int {
  ply.extent.from - if ply.extent.from == 0 { tube.trim } else { 0 }
}

spec fn laid_to(ply: Ply, tube: Tube) -> Int {
  ply.extent.to + if ply.extent.to == tube.length { tube.trim } else { 0 }
}

// A piece has a width at each of its ends and at each bend between them, in order, and nowhere
// else.
pub spec fn are_marked_out(cut: Cut, shape: Mandrel) -> Bool {
  count = cut.widths.size
  2 <= count <= 4
    and cut.widths[0].at == 0
    and cut.widths[count - 1].at == cut.to - cut.from
    and every i in 1..count {
      (from, to) = (cut.from + cut.widths[i - 1].at, cut.from + cut.widths[i].at)
      from < to
        and not (from < shape.taper.from < to or from < shape.taper.to < to)
        and (i == count - 1 or to == shape.taper.from or to == shape.taper.to)
    }
}

// At its own place on the mandrel, each width closes over any wall that's beneath the piece, even
// where that will be sawn off.
pub spec fn are_wide_enough(cuts: [Cut], plies: [Ply], shape: Mandrel, tube: Tube) -> Bool {
  cuts.size == plies.size and every i, cut in cuts {
    every width in cut.widths { is_wide_enough(width, cut.ply, plies[..i], shape, tube) }
  }
}

spec fn is_wide_enough(width: Width, ply: Ply, beneath: [Ply], shape: Mandrel, tube: Tube) -> Bool {
  from = laid_from(ply, tube)
  every at in from..laid_to(ply, tube) {
    closes(width.tenths, from + width.at, added_at(at, ply, beneath, tube), shape, tube.overlap)
  }
}

// Nor is one a tenth of a millimeter wider than it has to be for that.
pub spec fn waste_nothing(cuts: [Cut], plies: [Ply], shape: Mandrel, tube: Tube) -> Bool {
  cuts.size == plies.size and every i, cut in cuts {
    every width in cut.widths { wastes_nothing(width, cut.ply, plies[..i], shape, tube) }
  }
}

spec fn wastes_nothing(width: Width, ply: Ply, beneath: [Ply], shape: Mandrel, tube: Tube) -> Bool {
  place = laid_from(ply, tube) + width.at
  any at in ply.extent.from..ply.extent.to {
    not closes(width.tenths - 1, place, added_at(at, ply, beneath, tube), shape, tube.overlap)
  }
}

// Whether a width goes round the mandrel at `place`, with `wall` microns added to its diameter, and
// has its overlap left. This takes pi as 355/113, which is over by less than a millionth.
spec fn closes(tenths: Int, place: Int, wall: Int, shape: Mandrel, overlap: Int) -> Bool {
  run = shape.taper.to - shape.taper.from
  spare_microns = tenths * 100 - overlap * 1000
  spare_microns * 113 * run >= (bore(place, shape) + wall * run) * 355
}

// The mandrel's diameter in microns, times the length of its taper. It runs on past the tube's
// ends.
spec fn bore(place: Int, shape: Mandrel) -> Int {
  (from, to) = (shape.taper.from, shape.taper.to)
  if place <= from { return shape.first.units * (to - from) }
  if place >= to { return shape.last.units * (to - from) }
  shape.first.units * (to - place) + shape.last.units * (place - from)
}

// What the wall adds to the diameter, out to the middle of the ply's own thickness, in the
// millimeter that starts at `at`.
spec fn added_at(at: Int, ply: Ply, beneath: [Ply], tube: Tube) -> Int {
  under = beneath.sum(inner => {
    if laid_from(inner, tube) <= at < laid_to(inner, tube) {
      inner.material.thickness.units
    } else {
      0
    }
  })

  2 * under + ply.material.thickness.units
}
