// A frame is all that's saved: a builder's tubes, and the materials that they share.
import json { Json }
import ./material { Material }
import ./tube { Tube }

pub data Frame { tubes: List<Tube>, materials: List<Material> }
  where not tubes.is_empty()
    and not materials.is_empty()
    and are_distinct(tubes.map(tube => tube.id))
    and are_distinct(materials.map(known => known.code.upper_ascii()))

pub Frame is Json

fn are_distinct<T: Equal>(keys: [T]) -> Bool {
  keys.all(key => keys.count(other => other == key) == 1)
}

// A file has to give these figures, or Tube's defaults would be taken for the builder's own. An
// older file has no taper and no trim.
data Given { tubes: List<Figures> }
data Figures { length: Int, mandrel: F64, overlap: Int, most_ending: Int, ending_within: Int }

Given is Json
Figures is Json

pub fn Frame.from_file(text: Str) -> Frame? {
  if json.try_decode<Given>(text) is none { return none }
  var frame = try json.try_decode<Frame>(text)

  // The editor's field ends every line with \n, and the reader has to see the same code.
  for edit known in frame.tubes {
    known.code = known.code.replace("\r\n", "\n").replace("\r", "\n")
  }

  frame
}

// Does nothing if the tube has gone, as when another tab has removed it.
pub fn Frame.change_tube(edit self, id: Int, change: fn(edit Tube)) {
  claim @materials == old @materials and @tubes.size == old @tubes.size
  claim every i, tube in old @tubes { tube.id == id or @tubes[i] == tube }

  index = @tubes.find_where(tube => tube.id == id) else return
  change(edit @tubes[index])
}

// Adds a material, or replaces the one that has its code.
pub fn Frame.put_material(edit self, material: Material) {
  claim @tubes == old @tubes and @materials.has(material)

  // The others keep their figures and their places.
  claim @materials.size >= old @materials.size
  claim every i, known in old @materials {
    if is_called(known, material.code) { @materials[i] == material } else { @materials[i] == known }
  }

  if @materials.find_where(known => known.has_code(material.code)) is some(index) {
    @materials[index] = material
  } else {
    @materials.push(material)
  }
}

// The first stays, since removing it would silently change every ply that names no material.
pub fn Frame.remove_material(edit self, code: Str) {
  claim @materials[0] == old @materials[0]
  claim @tubes == old @tubes
  claim match (old @materials).find_where(known => is_called(known, code)) {
    some(at) if at > 0 => @materials == (old @materials).without(at)
    else => @materials == old @materials
  }

  index = @materials.find_where(known => known.has_code(code)) else return
  if index > 0 { _ = @materials.remove(index) }
}

spec fn is_called(material: Material, code: Str) -> Bool {
  material.code.upper_ascii() == code.upper_ascii()
}

// Adds a tube at `index`, or at the end if there are fewer, and returns the id that it's given.
pub fn Frame.insert_tube(edit self, tube: Tube, index: Size) -> Int {
  spec at = min(index, old @tubes.size)
  claim @tubes == (old @tubes)[..at] + [Tube { ..tube, id: result }] + (old @tubes)[at..]
  claim every other in old @tubes { other.id != result }
  claim @materials == old @materials

  var id = 1
  while @tubes.any(other => other.id == id) { id += 1 }
  @tubes.insert(min(index, @tubes.size), Tube { ..tube, id })
  id
}

// The last tube stays, so that there's always one to show.
pub fn Frame.remove_tube(edit self, id: Int) {
  claim @tubes
    == if old @tubes.size == 1 { old @tubes } else { (old @tubes).filter(tube => tube.id != id) }
  claim @materials == old @materials

  index = @tubes.find_where(tube => tube.id == id) else return
  if @tubes.size > 1 { _ = @tubes.remove(index) }
}
