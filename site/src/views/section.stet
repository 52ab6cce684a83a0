// The tube's wall, cut along its length. The shapes stretch to fit, so the words on them are HTML.
import ../drawing/profile { Band }
import ../drawing/shapes { Direction }
import ../findings
import ../rules/crowding { Place }
import ../rules/report { Report }
import ../selection
import ../words
import ./mandrel_outline { MandrelOutline }
import ./picked_ply { PickedPly }
import ./zone_strip { ZoneStrip }

// These are in pixels.
const usual_height = 230
const most_height = 2000
const least_ply_height = 4
const least_label_height = 10.0

// A thin wall isn't magnified past this many microns to the drawing's height.
const least_top = 1000

// Turns places on the tube into percentages of the drawing.
type Scale { length: Int, top: Int, height: Int }

fn Scale.across(self, millimeters: F64) -> F64 { (millimeters * 100.0 / F64(@length)).round_to(3) }

fn Scale.up(self, microns: F64) -> F64 { (microns * 100.0 / F64(@top)).round_to(3) }

fn Scale.pixels(self, microns: Int) -> F64 { F64(microns * @height) / F64(@top) }

fn scale_for(report: Report, highest: Int) -> Scale {
  claim usual_height <= result.height <= most_height

  // Every ply can be seen and clicked, unless the drawing is already as tall as it may be.
  claim result.height == most_height or every ply in report.plies {
    ply.material.thickness.units * result.height >= least_ply_height * result.top
  }

  top = max(highest, least_top)
  var height = usual_height
  for ply in report.plies {
    height = max(height, (least_ply_height * top).ceil_div(ply.microns()))
  }

  Scale { length: report.tube.length, top, height: min(height, most_height) }
}

pub view Section(report: Report) {
  live wall = profile.of(report)
  live scale = scale_for(report, @wall.top)

  <figure class="panel dark">
    <figcaption>
      <h2>"Lengthwise section"</h2>
      <Legend/>
    </figcaption>
    <PickedPly is_tapered={report.mandrel.is_tapered()}/>
    <div class="chart">
      <Wall bands={@wall.bands} scale={@scale}/>
      <div class="underlines">
        for place in report.crowded key place.from {
          <Underline place={place} plies={findings.count_ending(place, report)} scale={@scale}/>
        }
      </div>
      <div class="mandrel"><span>"Mandrel"</span></div>
      if report.mandrel.is_tapered() {
        <MandrelOutline shape={report.mandrel} whole={report.tube.extent()}/>
      }
      <Ruler scale={@scale}/>
      <ZoneStrip report={report}/>
    </div>
  </figure>
}

view Legend() {
  <ul class="legend">
    for direction in Direction.all {
      <li><span class="swatch fiber-{direction.name}"></span>{direction.label}</li>
    }
  </ul>
}

view Wall(bands: [Band], scale: Scale) {
  <div class="wall" style.height="{scale.height}px">
    for microns in profile.ticks(scale.top, 5) {
      <div class="level" style.bottom="{scale.up(F64(microns))}%">
        <span>"{words.millimeters(microns)} mm"</span>
      </div>
    }
    <Plies bands={bands} scale={scale}/>
    for band in bands {
      if scale.pixels(band.ply.microns()) >= least_label_height {
        <Label band={band} scale={scale}/>
      }
    }
  </div>
}

view Plies(bands: [Band], scale: Scale) {
  <svg
    viewBox="0 0 {scale.length} {scale.top}"
    preserveAspectRatio="none"
    role="listbox"
    aria-label="Plies, from the mandrel outward"
    aria-activedescendant={if selection.cut is some(cut) { "ply-{cut.number}" } else { none }}
    tabindex="0"
    on.click={selection.clear()}
    on.keydown.escape={selection.clear()}
    on.keydown.up.prevent={selection.step(1)}
    on.keydown.down.prevent={selection.step(-1)}
  >
    for band in bands {
      <polygon
        id="ply-{band.index + 1}"
        class="band fiber-{shapes.direction(band.ply).name}"
        class.dimmed={selection.is_dimmed(band.ply)}
        role="option"
        aria-selected={selection.is_picked(band.index)}
        points={shapes.points_text(band.outline)}
        on.click={
          event.stop_propagation()
          selection.pick_ply(band.index)
        }
      >
        <title>"Ply {band.index + 1}: {words.kind(band.ply)}"</title>
      </polygon>
    }
    // The outline comes last, so that no neighbor covers it.
    if bands.first_where(band => selection.is_picked(band.index)) is some(picked) {
      <polygon class="outline" points={shapes.points_text(picked.outline)}/>
    }
  </svg>
}

view Label(band: Band, scale: Scale) {
  <div
    class="label"
    aria-hidden="true"
    style.left="{scale.across(band.middle.x)}%"
    style.bottom="{scale.up(band.middle.y)}%"
    style.width="{scale.across(F64(band.room))}%"
  >
    <span>{words.kind(band.ply)}</span>
  </div>
}

view Underline(place: Place, plies: Int, scale: Scale) {
  <div
    class="underline"
    style.left="{scale.across(F64(place.from))}%"
    style.width="{scale.across(F64(place.to - place.from))}%"
    style.--wall-height="{scale.height}px"
  >
    <span>"{plies} end"</span>
  </div>
}

view Ruler(scale: Scale) {
  <div class="ruler" aria-hidden="true">
    for at in profile.ticks(scale.length, 8) {
      <span style.left="{scale.across(F64(at))}%">"{at}"</span>
    }
  </div>
}
