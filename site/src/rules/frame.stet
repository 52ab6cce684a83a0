// A frame is all that's saved: a builder's tubes, and the materials that they share.
import json { Json }
import ./material { Material }
import ./tube { Tube }

pub data Frame { tubes: List<Tube>, materials: List<Material> }
  where not tubes.is_empty()
    and not materials.is_empty()
    and are_distinct(tubes.map(tube => tube.id))
    and are_distinct(materials.map(known => known.code.upper_ascii()))

pub Frame is Json

fn are_distinct<T: Equal>(keys: [T]) -> Bool {
  keys.all(key => keys.count(other => other == key) == 1)
}

// Does nothing if the tube has gone, as when another tab has removed it.
pub fn Frame.change_tube(edit self, id: Int, change: fn(edit Tube)) {
  index = @tubes.find_where(tube => tube.id == id) else return
  change(edit @tubes[index])
}

// Adds a material, or replaces the one that has its code.
pub fn Frame.put_material(edit self, material: Material) {
  if @materials.find_where(known => known.has_code(material.code)) is some(index) {
    @materials[index] = material
  } else {
    @materials.push(material)
  }
}

// The first stays, since removing it would silently change every ply that names no material.
pub fn Frame.remove_material(edit self, code: Str) {
  claim @materials[0] == old @materials[0]

  index = @materials.find_where(known => known.has_code(code)) else return
  if index > 0 { _ = @materials.remove(index) }
}

// Adds a tube at `index`, or at the end if there are fewer, and returns the id that it's given.
pub fn Frame.insert_tube(edit self, tube: Tube, index: Size) -> Int {
  var id = 1
  while @tubes.any(other => other.id == id) { id += 1 }
  @tubes.insert(min(index, @tubes.size), Tube { ..tube, id })
  id
}

// The last tube stays, so that there's always one to show.
pub fn Frame.remove_tube(edit self, id: Int) {
  index = @tubes.find_where(tube => tube.id == id) else return
  if @tubes.size > 1 { _ = @tubes.remove(index) }
}
