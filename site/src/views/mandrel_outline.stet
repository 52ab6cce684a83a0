// A tapered mandrel from the side, as long as the section above it. Its diameters are to scale with
// each other, but not with its length.
import ../drawing/shapes { Point }
import ../rules/mandrel { Mandrel }
import ../rules/ply { Extent }
import ../words

pub view MandrelOutline(shape: Mandrel, whole: Extent) {
  <div class="mandrel-outline">
    <span class="name">"Outline"</span>
    <svg
      viewBox="0 -50 {whole.to} 100"
      preserveAspectRatio="none"
      role="img"
      aria-label="The mandrel's outline"
    >
      <polygon points={shapes.points_text(corners(shape, whole))}/>
    </svg>
    // One is named above the outline and one below, so that they can't run together.
    if shape.taper.from > 0 {
      <Bend at={shape.taper.from} length={whole.to} is_below={false}/>
    }
    if shape.taper.to < whole.to { <Bend at={shape.taper.to} length={whole.to} is_below/> }
    <span class="diameter first">"⌀{words.millimeters(shape.first.units)} mm"</span>
    <span class="diameter last">"⌀{words.millimeters(shape.last.units)} mm"</span>
  </div>
}

view Bend(at: Int, length: Int, is_below: Bool) {
  <div class="bend" class.below={is_below} style.--share={(F64(at) / F64(length)).round_to(5)}>
    <span>"Bend at {at}"</span>
  </div>
}

// y is a percentage of the greater diameter, from the axis.
fn corners(shape: Mandrel, whole: Extent) -> List<Point> {
  greatest = F64(max(shape.first.units, shape.last.units))
  side = shape.stations(whole.from, whole.to)
    .map(at => Point { x: F64(at), y: 50.0 * shape.diameter_microns_at(at) / greatest })
  side + side.reversed().map(point => Point { ..point, y: -point.y })
}
