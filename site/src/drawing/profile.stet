// The lengthwise section. Each ply lies on those beneath it, ends square, and drapes over their
// edges on a short ramp. x is in millimeters along the tube, and y in microns above the mandrel.
import ../rules/ply { Extent, Ply }
import ../rules/report { Report }
import ./shapes { Point }

// `middle` is the middle of the ply's longest flat stretch, which is `room` millimeters long.
pub data Band { key index: Size, ply: Ply, outline: List<Point>, middle: Point, room: Int }

pub data Profile { bands: List<Band>, top: Int }

// A ramp takes this share of the tube's length, unless its zone is too short for that.
const ramp_share = 0.012

// How high the wall has been built in one zone. It's higher at an edge where a ply drapes down.
type Surface { extent: Extent, left: Int = 0, flat: Int = 0, right: Int = 0 }

pub fn of(report: Report) -> Profile {
  ramp = F64(report.tube.length) * ramp_share
  var surfaces = report.zones.map(zone => Surface { extent: zone.extent })
  var bands = List<Band>()
  for index, ply in report.plies {
    first = surfaces.count(surface => surface.extent.from < ply.extent.from)
    end = surfaces.count(surface => surface.extent.from < ply.extent.to)
    bridge(edit surfaces[first..end])
    bands.push(band_on(surfaces[first..end], ply, index, ramp))
    for edit surface in surfaces[first..end] { surface.raise(ply.microns()) }
  }

  heights = surfaces.map(surface => max(surface.left, surface.right))
  Profile { bands, top: heights.max() else panic("a tube has a zone") }
}

// Where a ply crosses from one zone to the next, it rests on the higher of them.
fn bridge(edit surfaces: [Surface]) {
  for i in 1..surfaces.size {
    height = max(surfaces[i - 1].right, surfaces[i].left)
    surfaces[i - 1].right = height
    surfaces[i].left = height
  }
}

fn band_on(surfaces: [Surface], ply: Ply, index: Size, ramp: F64) -> Band {
  thickness = F64(ply.microns())
  underside = surfaces.flat_map(surface => surface.points(ramp))
  topside = underside.reversed().map(point => Point { ..point, y: point.y + thickness })
  longest = surfaces.max_by(surface => surface.extent.length()) else panic("a ply has a zone")
  middle = Point {
    x: F64(longest.extent.from + longest.extent.to) / 2.0,
    y: F64(longest.flat) + thickness / 2.0,
  }

  Band { index, ply, outline: underside + topside, middle, room: longest.extent.length() }
}

fn Surface.raise(edit self, microns: Int) {
  @left += microns
  @flat += microns
  @right += microns
}

fn Surface.points(self, ramp: F64) -> List<Point> {
  (from, to) = (F64(@extent.from), F64(@extent.to))
  run = min(ramp, (to - from) / 2.0)
  var points: List<Point> = [Point { x: from, y: F64(@left) }]
  if @left != @flat { points.push(Point { x: from + run, y: F64(@flat) }) }
  if @right != @flat { points.push(Point { x: to - run, y: F64(@flat) }) }
  points.push(Point { x: to, y: F64(@right) })
  points
}

// Round numbers from 0 up to `limit`, with at most `most_steps` steps between them.
pub fn ticks(limit: Int, most_steps: Int) -> List<Int> {
  var power = 1
  while limit > most_steps * power * 10 { power *= 10 }
  step = power * ([1, 2, 5].first_where(factor => limit <= most_steps * power * factor) else 10)
  List.filled_by(limit / step + 1, i => i * step)
}
