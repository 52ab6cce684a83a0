// Fibers are drawn as parallel lines across a flat piece, which can then be rolled onto a tube.
import ../rules/ply { Ply }
import ./shapes { Point }

pub data Line { from: Point, to: Point }

// The piece is centered on the origin, with x along the tube and y upward. So a ply at a positive
// angle rises to the right.
pub fn across(ply: Ply, width: F64, height: F64, spacing: F64) -> List<Line> {
  main = hatch(F64(ply.angle), width, height, spacing)
  if ply.material.is_woven() {
    main + hatch(F64(ply.angle) + 90.0, width, height, spacing)
  } else {
    main
  }
}

fn hatch(degrees: F64, width: F64, height: F64, spacing: F64) -> List<Line> {
  heading = Point { x: degrees.to_radians().cos(), y: degrees.to_radians().sin() }
  each_side = (width.hypot(height) / 2.0 / spacing).ceil().to_int_clamped(0, 1000)
  var lines = List<Line>()
  for i in -each_side..=each_side {
    start = Point { x: -heading.y * F64(i) * spacing, y: heading.x * F64(i) * spacing }
    (enters_x, leaves_x) = crossing(start.x, heading.x, width / 2.0)
    (enters_y, leaves_y) = crossing(start.y, heading.y, height / 2.0)
    (enters, leaves) = (max(enters_x, enters_y), min(leaves_x, leaves_y))
    if enters < leaves {
      lines.push(Line { from: moved(start, heading, enters), to: moved(start, heading, leaves) })
    }
  }

  lines
}

// How far along a line it is when one coordinate comes within `limit` of zero, and when it leaves.
fn crossing(start: F64, rate: F64, limit: F64) -> (F64, F64) {
  if rate.abs() < 1e-9 {
    return if start.abs() < limit { (-F64.infinity(), F64.infinity()) } else { (0.0, 0.0) }
  }

  (a, b) = ((-limit - start) / rate, (limit - start) / rate)
  (min(a, b), max(a, b))
}

fn moved(start: Point, heading: Point, distance: F64) -> Point {
  Point { x: start.x + heading.x * distance, y: start.y + heading.y * distance }
}

// Evenly spaced points from one end to the other.
pub fn Line.points(self, steps: Int) -> List<Point> {
  whole = Point { x: @to.x - @from.x, y: @to.y - @from.y }
  List.filled_by(steps + 1, i => moved(@from, whole, F64(i) / F64(steps)))
}
