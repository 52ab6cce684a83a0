// The cutting list says how large a piece to cut for each ply.
import ./ply { Ply }
import ./tube { Tube }
import ./zones

// Widths are in tenths of a millimeter. Plies are numbered from 1, at the mandrel.
pub data Cut { number: Int, ply: Ply, width: Int }

pub fn list(plies: [Ply], tube: Tube) -> List<Cut> {
  // Every ply is listed once, in the order that it's laid.
  claim result.size == plies.size
  claim every i, cut in result { cut.number == i + 1 and cut.ply == plies[i] }

  // No piece is too narrow to close, with its whole overlap, anywhere along its length.
  claim every i, cut in result {
    every at in cut.ply.extent.from..cut.ply.extent.to {
      closes(cut.width, cut.ply, plies[..i], at, tube)
    }
  }

  // Nor is one a tenth of a millimeter wider than it has to be.
  claim every i, cut in result {
    any at in cut.ply.extent.from..cut.ply.extent.to {
      not closes(cut.width - 1, cut.ply, plies[..i], at, tube)
    }
  }

  var cuts = List<Cut>()
  for i, ply in plies {
    under = microns_at(plies[..i], thickest_place(plies[..i], ply))
    cuts.push(Cut { number: i + 1, ply, width: width_over(under, ply, tube) })
  }

  cuts
}

// Whether a piece goes round the middle of its own thickness, and has its overlap left. This takes
// pi as 355/113, which is over by less than a millionth.
spec fn closes(width: Int, ply: Ply, beneath: [Ply], at: Int, tube: Tube) -> Bool {
  under = beneath.sum(inner => {
    if inner.extent.from <= at < inner.extent.to { inner.material.thickness.units } else { 0 }
  })

  spare_microns = width * 100 - tube.overlap * 1000
  diameter = tube.mandrel.units + 2 * under + ply.material.thickness.units
  spare_microns * 113 >= diameter * 355
}

// The width that a ply needs where there are `under` microns of wall beneath it.
fn width_over(under: Int, ply: Ply, tube: Tube) -> Int {
  (wrap_diameter(under, ply, tube) * 355).ceil_div(113 * 100) + tube.overlap * 10
}

// In microns, at the middle of the ply's thickness, which is neither stretched nor squeezed.
pub fn wrap_diameter(under: Int, ply: Ply, tube: Tube) -> Int {
  tube.mandrel.units + 2 * under + ply.microns()
}

// How thick these plies are together, in the millimeter that starts at `at`.
fn microns_at(plies: [Ply], at: Int) -> Int {
  plies.sum(ply => if ply.extent.covers(at) { ply.microns() } else { 0 })
}

// Where, along `ply`, the wall beneath it is thickest.
fn thickest_place(beneath: [Ply], ply: Ply) -> Int {
  claim ply.extent.covers(result)
  claim every at in ply.extent.from..ply.extent.to {
    microns_at(beneath, at) <= microns_at(beneath, result)
  }

  var thickest = ply.extent.from, from = ply.extent.from
  while from < ply.extent.to {
    if microns_at(beneath, from) > microns_at(beneath, thickest) { thickest = from }
    from = zones.next_edge(beneath, from, ply.extent.to)
  }

  thickest
}
