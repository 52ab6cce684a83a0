// One zone of the tube with its plies peeled back, so that each shows beyond the one that covers
// it. The outermost is on the left. These are SVG's coordinates, in which y runs downward.
import math { pi }
import ../rules/ply { Ply }
import ./fibers { Line }
import ./shapes { Point }

pub const width = 620.0
pub const height = 190.0

const axis = 82.0
const outer_radius = 76.0
const mandrel_radius = 44.0
const start = 22.0
const least_mandrel_shown = 44.0
const widest_sleeve = 90.0
const fiber_spacing = 6.0

// The tube is seen from a little to the right, so a ring round it is an ellipse this flat.
pub const foreshortening = 0.24

// The part of a ply that shows, as a cylinder from `left` to `right`.
pub data Cylinder { left: F64, right: F64, radius: F64 }
pub data Sleeve { key index: Size, ply: Ply, shape: Cylinder }

// They're in the order to paint them, which is from the outermost in.
pub fn sleeves(plies: [Ply], at: Int) -> List<Sleeve> {
  count = plies.count(ply => ply.extent.covers(at))
  length = min(widest_sleeve, (width - 2.0 * start - least_mandrel_shown) / F64(max(count, 1)))
  step = min(4.0, (outer_radius - mandrel_radius) / F64(max(count, 1)))
  var found = List<Sleeve>()
  for index, ply in reverse plies {
    if not ply.extent.covers(at) { continue }
    left = start + length * F64(found.size)
    radius = mandrel_radius + step * F64(count - found.size)
    found.push(Sleeve { index, ply, shape: Cylinder { left, right: left + length, radius } })
  }

  found
}

pub fn mandrel(sleeves: [Sleeve]) -> Cylinder {
  Cylinder {
    left: sleeves.last()?.shape.right else start,
    right: width - start,
    radius: mandrel_radius,
  }
}

pub fn Cylinder.middle(self) -> Point { Point { x: (@left + @right) / 2.0, y: axis } }

// Its near side, between the near halves of the rings at its ends.
pub fn Cylinder.side(self) -> List<Point> {
  (half_length, half_wrap) = ((@right - @left) / 2.0, pi * @radius / 2.0)
  ring =
    Line { from: Point { x: 0.0, y: -half_wrap }, to: Point { x: 0.0, y: half_wrap } }.points(16)
  ring.map(point => @rolled(Point { ..point, x: -half_length }))
    + ring.reversed().map(point => @rolled(Point { ..point, x: half_length }))
}

// The fibers on its near side, as an SVG path.
pub fn Sleeve.fibers(self) -> Text {
  length = @shape.right - @shape.left
  steps = if @ply.angle == 0 and not @ply.material.is_woven() { 1 } else { 12 }
  fibers.across(@ply, length, pi * @shape.radius, fiber_spacing)
    .map(line => "M" + shapes.points_text(line.points(steps).map(point => @shape.rolled(point))))
    .join("")
}

// Where a point of a flat piece is seen, once that has been rolled round the near side.
fn Cylinder.rolled(self, flat: Point) -> Point {
  turn = flat.y / @radius
  Point {
    x: @middle().x + flat.x - foreshortening * @radius * turn.cos(),
    y: axis - @radius * turn.sin(),
  }
}
