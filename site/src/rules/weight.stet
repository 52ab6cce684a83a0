// Estimates the finished tube's weight, with each ply just one wrap and its overlap all along.
import math { pi }
import ./mandrel { Mandrel }
import ./tube { Tube }
import ./zones { Zone }

pub fn grams(zone: Zone, tube: Tube, shape: Mandrel) -> F64 {
  // A wrap grows evenly with the diameter, so the mean diameter gives the mean width.
  bore = shape.mean_diameter_microns(zone.extent)
  var total = 0.0, under = 0
  for ply in zone.plies {
    width = pi * (bore + F64(2 * under + ply.microns())) / 1000.0 + F64(tube.overlap)
    square_meters = width * F64(zone.extent.length()) / 1_000_000.0
    total += square_meters * F64(ply.material.grams_per_square_meter)
    under += ply.microns()
  }

  total
}
