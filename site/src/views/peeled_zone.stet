// The open zone, with its plies peeled back to show which way their fibers run.
import ../drawing/peel { Cylinder, Sleeve }
import ../drawing/shapes
import ../rules/ply { Ply }
import ../rules/report { ZoneReport }
import ../selection
import ../words

// A sleeve that's shorter than this has no room for a label, or for fibers.
const least_labeled = 22.0
const least_hatched = 7.0

pub view PeeledZone(zone: ZoneReport, plies: [Ply]) {
  live sleeves = peel.sleeves(plies, zone.extent.from)

  <section class="panel peeled dark">
    <h2>
      "Zone {zone.name}, peeled back "
      <small>"{words.extent(zone.extent)} mm, {zone.wall.size.with_noun("ply", "plies")}"</small>
    </h2>
    <div class="scroller">
      <svg
        viewBox="0 0 {peel.width} {peel.height}"
        role="group"
        aria-label="Zone {zone.name}'s plies"
      >
        <Shading/>
        for sleeve in @sleeves {
          <PlySleeve sleeve={sleeve} is_unpartnered={zone.unpartnered.has(sleeve.index)}/>
        }
        <g class="core"><Solid shape={peel.mandrel(@sleeves)}/></g>
      </svg>
    </div>
  </section>
}

view PlySleeve(sleeve: Sleeve, is_unpartnered: Bool) {
  length = sleeve.shape.right - sleeve.shape.left
  middle = sleeve.shape.middle()

  <g
    class="sleeve fiber-{shapes.direction(sleeve.ply).name}"
    class.picked={selection.is_picked(sleeve.index)}
    class.unpartnered={is_unpartnered}
    role="presentation"
    on.click={selection.pick_ply(sleeve.index)}
  >
    <title>"Ply {sleeve.index + 1}: {words.kind(sleeve.ply)}"</title>
    <Solid shape={sleeve.shape}>
      if length >= least_hatched { <path class="fibers" d={sleeve.fibers()}/> }
    </Solid>
    if length >= least_labeled {
      <text class="angle" x={middle.x} y={peel.height - 17.0}>{words.angle(sleeve.ply)}</text>
      <text class="code" x={middle.x} y={peel.height - 4.0}>{sleeve.ply.material.code}</text>
    }
  </g>
}

// The children are drawn on its side, under the shading.
view Solid(shape: Cylinder, children: view()) {
  side = shapes.points_text(shape.side())

  <ellipse
    class="face"
    cx={shape.right}
    cy={shape.middle().y}
    rx={shape.radius * peel.foreshortening}
    ry={shape.radius}
  />
  <polygon class="side" points={side}/>
  children()
  <polygon class="shade" points={side} fill="url(#roundness)"/>
}

view Shading() {
  <linearGradient id="roundness" x2="0" y2="1">
    <stop offset="0" stop-color="black" stop-opacity="0.55"/>
    <stop offset="0.16" stop-color="black" stop-opacity="0"/>
    <stop offset="0.28" stop-color="white" stop-opacity="0.4"/>
    <stop offset="0.45" stop-color="white" stop-opacity="0"/>
    <stop offset="0.55" stop-color="black" stop-opacity="0.05"/>
    <stop offset="1" stop-color="black" stop-opacity="0.75"/>
  </linearGradient>
}
