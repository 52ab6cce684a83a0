import ./helpers { head_tube, stay }
import ./tube { Distance }

fn diameters(tube: Tube, places: [Int]) -> List<F64> {
  places.map(at => of(tube).diameter_microns_at(at) / 1000.0)
}

test "a mandrel keeps its first diameter, changes evenly, and then has its last" {
  expect diameters(head_tube, [0, 40, 41, 80, 120, 160]) == [34.0, 34.0, 34.125, 39.0, 44.0, 44.0]
  expect diameters(stay, [0, 100, 400]) == [30.0, 26.5, 16.0]
}

test "a bend is a station only if it's strictly inside the stretch" {
  shape = of(head_tube)
  expect shape.stations(0, 160) == [0, 40, 120, 160]
  expect shape.stations(40, 120) == [40, 120]
  expect shape.stations(80, 121) == [80, 120, 121]
  expect of(stay).stations(0, 400) == [0, 400]
  expect of(stay).stations(-20, 420) == [-20, 0, 400, 420]
}

test "a taper has to run forward, end on the tube, and be no steeper than 1 in 5" {
  places: List<Distance> = [90, 160, 89, 40, 39, 161]
  expect places.map(to => misfit_of(Tube { ..head_tube, taper_to: to }))
    == [none, none, :too_steep, :no_length, :no_length, :off_the_tube]
  expect misfit_of(Tube { ..head_tube, taper_from: 160, taper_to: none }) == :no_length
}

test "a micron too much is too steep, whether it widens or narrows" {
  ends: List<Diameter> = [50, 18, 50.001, 17.999]
  expect ends.map(end => misfit_of(Tube { ..head_tube, end_diameter: end }))
    == [none, none, :too_steep, :too_steep]
}

test "the places have no effect on a straight tube" (
  taper_from: Distance?,
  taper_to: Distance?,
  is_blank: Bool,
) {
  end_diameter: Diameter? = if is_blank { none } else { head_tube.mandrel }
  shape = of(Tube { ..head_tube, end_diameter, taper_from, taper_to })
  expect not shape.is_tapered() and shape.stations(0, 160) == [0, 160]
  expect shape.diameter_microns_at(77) == 34_000.0
}
