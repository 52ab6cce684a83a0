// What the drawings have in common.
import ../rules/ply { Ply }

pub data Point { x: F64, y: F64 }

// For the `points` of a polygon or a polyline.
pub fn points_text(points: [Point]) -> Text {
  points.map(point => "{point.x.round_to(2)},{point.y.round_to(2)}").join(" ")
}

// A ply's direction gives it its color.
pub table Direction | label: Str {
  along             | "0° along"
  plus              | "+ slant"
  minus             | "− slant"
  hoop              | "90° hoop"
  woven             | "Woven"
}

pub fn direction(ply: Ply) -> Direction {
  if ply.material.is_woven() { return :woven }
  match ply.angle {
    0 => :along
    90 => :hoop
    1..=89 => :plus
    else => :minus
  }
}
