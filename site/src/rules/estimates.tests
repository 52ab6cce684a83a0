// Works out a tube's weight and stiffness the long way, with none of the code's formulas, and
// compares that with the report.
import math { pi }
import ./helpers { TaperSketch, diameter_at, tapered, test_tube }
import ./material { Material }
import ./ply { Angle, Extent, Ply }
import ./report
import ./tube { Diameter, ShortLength, Length, Tube }
import ./stiffness

// A ply that runs from the left end to some quarter of the tube.
data Layer { angle: Angle, is_second_material: Bool, quarters: Quarters }
type Quarters = Int where 1 <= it <= 4

fn figure(units: Int, places: Int) -> F64 { F64(units) / F64(10.pow(places)) }

fn thickness(ply: Ply) -> F64 { figure(ply.material.thickness.units, 3) }

// The stress that a strain causes in a ply. Each is lengthwise, hoop and shear. The strain is
// turned to the fibers' axes, and the stress is turned back.
fn stress_in(ply: Ply, strain: [F64]) -> List<F64> {
  (c, s) = (F64(ply.angle).to_radians().cos(), F64(ply.angle).to_radians().sin())
  (x, y, xy) = (strain[0], strain[1], strain[2])
  along = c * c * x + s * s * y + c * s * xy
  across = s * s * x + c * c * y - c * s * xy
  shear = 2.0 * c * s * (y - x) + (c * c - s * s) * xy

  (e1, e2) = (figure(ply.material.along.units, 2), figure(ply.material.across.units, 2))
  major = figure(ply.material.poisson.units, 3)
  minor = major * e2 / e1
  first = e1 * (along + minor * across) / (1.0 - major * minor)
  second = e2 * (across + major * along) / (1.0 - major * minor)
  third = figure(ply.material.shear.units, 2) * shear
  [
    c * c * first + s * s * second - 2.0 * c * s * third,
    s * s * first + c * c * second + 2.0 * c * s * third,
    c * s * (first - second) + (c * c - s * s) * third,
  ]
}

// Puts a stress on the wall in just one of those three ways, and solves for its strain.
fn modulus(wall: [Ply], way: Int) -> F64 {
  var equations = List.filled_by(3, row => List.filled_by(4, column => {
    if column == 3 {
      return if row == way { wall.sum(thickness) } else { 0.0 }
    }

    strain = List.filled_by(3, i => if i == column { 1.0 } else { 0.0 })
    wall.sum(ply => stress_in(ply, strain)[row] * thickness(ply))
  }))

  for pivot in 0..3 {
    for row in 0..3 {
      if row == pivot { continue }
      factor = equations[row][pivot] / equations[pivot][pivot]
      for column in 0..4 { equations[row][column] -= factor * equations[pivot][column] }
    }
  }

  equations[way][way] / equations[way][3]
}

// These are in mm², mm⁴ and grams for each millimeter.
data Section { area: F64 = 0.0, second_moment: F64 = 0.0, grams: F64 = 0.0 }

// Adds up the wall a ring at a time.
fn section_of(wall: [Ply], place: F64, tube: Tube) -> Section {
  var section = Section {}, inside = diameter_at(place, tube) / 2.0
  for ply in wall {
    (depth, radius) = (thickness(ply), inside + thickness(ply) / 2.0)
    section.area += 2.0 * pi * radius * depth
    section.second_moment += pi * radius * depth * (radius * radius + depth * depth / 4.0)
    width = 2.0 * pi * radius + F64(tube.overlap)
    section.grams += width * F64(ply.material.grams_per_square_meter) / 1e6
    inside += depth
  }

  section
}

// Adds up a figure a millimeter at a time, by three-point Gauss quadrature.
fn total_along(extent: Extent, figure_at: fn(F64) -> F64) -> F64 {
  var total = 0.0
  for at in extent.from..extent.to {
    (middle, reach) = (F64(at) + 0.5, 0.15.sqrt())
    sides = figure_at(middle - reach) + figure_at(middle + reach)
    total += (8.0 * figure_at(middle) + 5.0 * sides) / 18.0
  }

  total
}

fn agree(a: F64, b: F64) -> Bool { (a - b).abs() <= 1e-7 * b.abs() }

test "any tube weighs and stretches as its plies do, one by one" (
  layers: List<Layer>,
  figures: (Material, Material),
  length: Length,
  mandrel: Diameter,
  overlap: ShortLength,
  taper: TaperSketch?,
) {
  code = layers[..min(layers.size, 12)]
    .map(layer => {
      name = if layer.is_second_material { "B" } else { "A" }
      "{name} {layer.angle} @0..{length * layer.quarters / 4}"
    })
    .join("/")
  straight = Tube { ..test_tube, code, length, mandrel, overlap }
  tube = if taper is some(sketch) { tapered(straight, sketch) } else { straight }
  materials = [Material { ..figures.0, code: "A" }, Material { ..figures.1, code: "B" }]
  :read(found) = report.of(tube, materials) else panic("it can't be read")

  var grams = 0.0, stretch = 0.0
  for zone in found.zones {
    (from, to) = (F64(zone.extent.from), F64(zone.extent.to))
    own_grams = total_along(zone.extent, place => section_of(zone.wall, place, tube).grams)
    expect agree(zone.grams, own_grams)
    expect agree(zone.grams_per_meter(), own_grams * 1000.0 / (to - from))
    grams += own_grams

    expect (zone.at_end is none) == diameter_at(from, tube).is_near(diameter_at(to, tube), 1e-10)
    ends = [(from, zone.at_start), (to, zone.at_end else zone.at_start)]
    expect zone.lowest().stretching == min(ends[0].1.stretching, ends[1].1.stretching)
    if zone.wall.is_empty() {
      nothing = stiffness.Stiffness { modulus: 0.0, stretching: 0.0, bending: 0.0, twisting: 0.0 }
      expect ends.all(((_, given)) => given == nothing)
      continue
    }

    (lengthwise, shear) = (modulus(zone.wall, 0), modulus(zone.wall, 2))
    for (place, given) in ends {
      section = section_of(zone.wall, place, tube)
      expect agree(given.modulus, lengthwise)
      expect agree(given.stretching, lengthwise * section.area)
      expect agree(given.bending, lengthwise * section.second_moment / 1000.0)
      expect agree(given.twisting, shear * 2.0 * section.second_moment / 1000.0)
    }

    stretch += total_along(zone.extent, place => {
      1.0 / (lengthwise * section_of(zone.wall, place, tube).area)
    })
  }

  expect agree(found.grams(), grams)
  if found.zones.any(zone => zone.wall.is_empty()) {
    expect found.end_to_end_stiffness() is none
  } else {
    expect found.end_to_end_stiffness() is some(whole) and agree(whole, 1.0 / stretch)
  }
}
