import ./material { Millimeters }
import ./notation
import ./ply { Ply, Span }
import ./reader { Problem }
import ./report { Report }
import ./samples
import ./stack
import ./tube { Diameter, Distance, Tube }

pub const test_tube = Tube { id: 1, name: "Test", code: "", length: 600, mandrel: 30, overlap: 5 }

// This is the first sample, which is 620 mm long, on a 42 mm mandrel, with 5 mm of overlap.
pub const down_tube = samples.starting_frame.tubes[0]

pub const trimmed_down_tube = Tube { ..down_tube, trim: 20 }

pub const stay = Tube { ..test_tube, name: "Stay", length: 400, end_diameter: 16 }

pub const head_tube = Tube {
  ..test_tube,
  name: "Head tube",
  length: 160,
  mandrel: 34,
  end_diameter: 44,
  taper_from: 40,
  taper_to: 120,
}

// The plies of a 600 mm tube, in the stock materials.
pub fn plies_of(code: Str) -> List<Ply> {
  stack.expand(notation.parse(code, material.stock, test_tube.extent()))
}

pub fn report_for(code: Str, tube: Tube = test_tube) -> Report {
  outcome = report.of(Tube { ..tube, code }, material.stock)
  :read(found) = outcome else panic("it can't be read")
  found
}

pub fn mistake_in(code: Str) -> Problem? {
  _ = plies_of(code) catch Problem(found) { return found }
  none
}

// The text that's underlined in a code that can't be read, and what's said about it.
pub fn problem_in(code: Str) -> Text {
  found = mistake_in(code) else return "no problem"
  "{code[found.code.start..found.code.end]} → {found.message}"
}

pub fn comma_mistake(at: Size) -> Problem {
  Problem {
    message: "Numbers are whole. Separate plies with /, or with a comma and a space.",
    code: Span { start: at, end: at + 1 },
  }
}

// A generated taper, which `tapered` brings onto the tube.
pub data TaperSketch { end: Diameter, from: Distance?, to: Distance? }

// The taper always fits. If it would be too steep, it's made as steep as it may be.
pub fn tapered(straight: Tube, sketch: TaperSketch) -> Tube {
  from = (sketch.from else 0) % straight.length
  to = straight.length - (sketch.to else 0) % (straight.length - from)
  (first, most) = (straight.mandrel.units, 200 * (to - from))
  Tube {
    ..straight,
    end_diameter: Millimeters.units(sketch.end.units.clamp(first - most, first + most)),
    taper_from: if sketch.from is none { none } else { from },
    taper_to: if sketch.to is none { none } else { to },
  }
}

// The mandrel's diameter in millimeters, from the tube's own sizes and with none of the code.
pub fn diameter_at(place: F64, tube: Tube) -> F64 {
  first = F64(tube.mandrel.units) / 1000.0
  last = F64((tube.end_diameter else return first).units) / 1000.0
  (from, to) = (F64(tube.taper_from else 0), F64(tube.taper_to else tube.length))
  if place <= from { return first }
  if place >= to { return last }
  (first * (to - place) + last * (place - from)) / (to - from)
}

// A generated ply. It has few angles, materials and edges, so that plies often share them.
pub data Sketch { angle: Few, material: Few, from: Few, length: Few }
pub type Few = Int where 0 <= it <= 5

pub fn plies_from(sketches: [Sketch]) -> List<Ply> { plies_of(code_from(sketches)) }

pub fn code_from(sketches: [Sketch]) -> Text {
  sketches[..min(sketches.size, 30)].map(code_for).join("\n")
}

fn code_for(sketch: Sketch) -> Text {
  angle = [0, 45, -45, 30, -30, 90][sketch.angle]
  name = material.stock[sketch.material % 2].code
  from = [0, 0, 100, 103, 106, 300][sketch.from]
  to = min(600, from + [600, 600, 100, 3, 6, 200][sketch.length])
  "{name} {angle} @{from}..{to}"
}
