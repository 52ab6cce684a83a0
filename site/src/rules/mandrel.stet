// A mandrel's shape: one diameter, then an even taper, and then another diameter.
import ./ply { Extent }
import ./tube { Diameter, Tube }

// A straight mandrel's diameters are the same, and its taper is the whole tube.
pub data Mandrel { first: Diameter, last: Diameter, taper: Extent }

pub type Misfit = no_length | off_the_tube | too_steep

// Flat cloth won't lie on a taper that has less length than this for each millimeter of change.
pub const least_run = 5

pub fn of(tube: Tube) -> Mandrel fails Misfit {
  claim succeeds == fits(tube)
  claim if succeeds { is_shape_of(result, tube) }

  last = tube.end_diameter else tube.mandrel
  if last == tube.mandrel { return Mandrel { first: last, last, taper: tube.extent() } }

  (from, to) = (tube.taper_from else 0, tube.taper_to else tube.length)
  if from >= to { fail Misfit.no_length }
  if to > tube.length { fail Misfit.off_the_tube }
  if (last.units - tube.mandrel.units).abs() * least_run > (to - from) * 1000 {
    fail Misfit.too_steep
  }

  Mandrel { first: tube.mandrel, last, taper: Extent { from, to } }
}

pub fn misfit_of(tube: Tube) -> Misfit? {
  claim (result is none) == fits(tube)

  _ = of(tube) catch misfit { return misfit }
  none
}

// A taper runs forward, ends on the tube, and changes by at most 200 microns in a millimeter.
pub spec fn fits(tube: Tube) -> Bool {
  end = tube.end_diameter else return true
  (from, to) = (tube.taper_from else 0, tube.taper_to else tube.length)
  change = end.units - tube.mandrel.units
  change == 0 or (from < to <= tube.length and -200 * (to - from) <= change <= 200 * (to - from))
}

// It has the tube's own sizes. The places have no effect on a straight tube.
pub spec fn is_shape_of(shape: Mandrel, tube: Tube) -> Bool {
  shape.first == tube.mandrel
    and shape.last == (tube.end_diameter else tube.mandrel)
    and if shape.first == shape.last {
      shape.taper.from == 0 and shape.taper.to == tube.length
    } else {
      shape.taper.from == (tube.taper_from else 0)
        and shape.taper.to == (tube.taper_to else tube.length)
    }
}

pub fn Mandrel.is_tapered(self) -> Bool { @first != @last }

// Two places, which may be past the tube's ends, and each bend that's strictly between them. From
// each of these to the next, the diameter changes evenly or not at all.
pub fn Mandrel.stations(self, from: Int, to: Int) -> List<Int> {
  var places: List<Int> = [from]
  if from < @taper.from < to { places.push(@taper.from) }
  if from < @taper.to < to { places.push(@taper.to) }
  places.push(to)
  places
}

// The extent, divided at those bends.
pub fn Mandrel.stretches(self, extent: Extent) -> List<Extent> {
  places = @stations(extent.from, extent.to)
  List.filled_by(places.size - 1, i => Extent { from: places[i], to: places[i + 1] })
}

// The diameter in microns, times the taper's length. That's a whole number, so it's exact.
pub fn Mandrel.scaled_diameter(self, at: Int) -> Int {
  along = at.clamp(@taper.from, @taper.to) - @taper.from
  @first.units * @taper.length() + (@last.units - @first.units) * along
}

pub fn Mandrel.diameter_microns_at(self, at: Int) -> F64 {
  F64(@scaled_diameter(at)) / F64(@taper.length())
}

// The diameter never turns back, so it's the same all along an extent if it is at both ends.
pub fn Mandrel.is_straight_along(self, extent: Extent) -> Bool {
  @scaled_diameter(extent.from) == @scaled_diameter(extent.to)
}

pub fn Mandrel.mean_diameter_microns(self, extent: Extent) -> F64 {
  area = @stretches(extent).sum(part => {
    (@diameter_microns_at(part.from) + @diameter_microns_at(part.to)) / 2.0 * F64(part.length())
  })

  area / F64(extent.length())
}
