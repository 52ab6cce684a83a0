// The cutting list says how large a piece to cut for each ply.
import ./ply { Ply }
import ./tube { Tube }
import ./zones

// Widths are in tenths of a millimeter. Plies are numbered from 1, at the mandrel.
pub data Cut { number: Int, ply: Ply, width: Int }

pub fn list(plies: [Ply], tube: Tube) -> List<Cut> {
  claim lists_once(result, plies)
  claim are_wide_enough(result, plies, tube)
  claim waste_nothing(result, plies, tube)

  var cuts = List<Cut>()
  for i, ply in plies {
    under = microns_at(plies[..i], thickest_place(plies[..i], ply))
    cuts.push(Cut { number: i + 1, ply, width: width_over(under, ply, tube) })
  }

  cuts
}

// Every ply is listed once, in the order that it's laid.
pub spec fn lists_once(cuts: [Cut], plies: [Ply]) -> Bool {
  cuts.size == plies.size and every i, cut in cuts { cut.number == i + 1 and cut.ply == plies[i] }
}

// No piece is too narrow to close, with its whole overlap, anywhere along its length.
pub spec fn are_wide_enough(cuts: [Cut], plies: [Ply], tube: Tube) -> Bool {
  cuts.size == plies.size and every i, cut in cuts {
    every at in cut.ply.extent.from..cut.ply.extent.to {
      closes(cut.width, cut.ply, plies[..i], at, tube)
    }
  }
}

// Nor is one a tenth of a millimeter wider than it has to be.
pub spec fn waste_nothing(cuts: [Cut], plies: [Ply], tube: Tube) -> Bool {
  cuts.size == plies.size and every i, cut in cuts {
    any at in cut.ply.extent.from..cut.ply.extent.to {
      not closes(cut.width - 1, cut.ply, plies[..i], at, tube)
    }
  }
}

// Widths grow as the wall thickens: no piece is narrower than one that it wholly covers.
pub proof fn widths_grow(cuts: [Cut], plies: [Ply], tube: Tube, inner: Size, outer: Size) {
  require lists_once(cuts, plies) and inner < outer < cuts.size
  require are_wide_enough(cuts, plies, tube) and waste_nothing(cuts, plies, tube)
  require plies[outer].extent.from <= plies[inner].extent.from
  require plies[inner].extent.to <= plies[outer].extent.to
  claim cuts[inner].width <= cuts[outer].width
}

// Whether a piece goes round the middle of its own thickness, and has its overlap left. This takes
// pi as 355/113, which is over by less than a millionth.
spec fn closes(width: Int, ply: Ply, beneath: [Ply], at: Int, tube: Tube) -> Bool {
  under = beneath.sum(inner => {
    if inner.extent.from <= at < inner.extent.to { inner.material.thickness.units } else { 0 }
  })

  spare_microns = width * 100 - tube.overlap * 1000
  diameter = tube.mandrel.units + 2 * under + ply.material.thickness.units
  spare_microns * 113 >= diameter * 355
}

// The width that a ply needs where there are `under` microns of wall beneath it.
fn width_over(under: Int, ply: Ply, tube: Tube) -> Int {
  (wrap_diameter(under, ply, tube) * 355).ceil_div(113 * 100) + tube.overlap * 10
}

// In microns, at the middle of the ply's thickness, which is neither stretched nor squeezed.
fn wrap_diameter(under: Int, ply: Ply, tube: Tube) -> Int {
  tube.mandrel.units + 2 * under + ply.microns()
}

// How thick these plies are together, in the millimeter that starts at `at`.
fn microns_at(plies: [Ply], at: Int) -> Int {
  plies.sum(ply => if ply.extent.covers(at) { ply.microns() } else { 0 })
}

// Where, along `ply`, the wall beneath it is thickest.
fn thickest_place(beneath: [Ply], ply: Ply) -> Int {
  claim ply.extent.covers(result)
  claim every at in ply.extent.from..ply.extent.to {
    microns_at(beneath, at) <= microns_at(beneath, result)
  }

  var thickest = ply.extent.from, from = ply.extent.from
  while from < ply.extent.to {
    if microns_at(beneath, from) > microns_at(beneath, thickest) { thickest = from }
    from = zones.next_edge(beneath, from, ply.extent.to)
  }

  thickest
}
