// The builder's frame, which is saved as he works, and the tube that he has open.
import storage
import widgets/toasts
import ./results
import ./rules/frame { Frame }
import ./rules/material { Material }
import ./rules/samples
import ./rules/tube { Tube }

live saved = storage.slot("frame", samples.starting_frame, on.outside_change: hear_other_tab())

// How many of the other tabs' saves this one has taken in.
pub var outside_saves = 0

fn hear_other_tab() {
  @outside_saves += 1
  results.hear_other_tab()
}

// This changes whenever any tab replaces the frame. The new frame may have the old one's ids, so
// whatever holds something that was typed has to start afresh with it.
live replacements = storage.slot("replacements", 0, shows_notice: false)
pub live edition = @replacements.value

pub live whole_frame = @saved.value
pub live materials = @saved.value.materials
pub live tubes = @saved.value.tubes

// Each of the browser's tabs has its own open tube. If that has been removed, the first is shown.
live open_id = storage.slot("open tube", 0, area: :session, shows_notice: false)
live position = @tubes.find_where(it => it.id == @open_id.value) else 0

pub live tube = @tubes[@position]

// A removed tube's id is given out again, so a tab mustn't go on waiting for it.
task stay_on_tube {
  restart on @tube.id

  open_tube(@tube.id)
}

task warn_if_unreadable {
  run while @saved.is_unreadable

  toasts.show(
    "Your saved frame couldn't be read, so these are the samples.",
    kind: :error,
    duration: 0s,
  )
}

pub fn change_tube(change: pure fn(edit Tube)) {
  id = @tube.id
  @saved.change(frame => frame.change_tube(id, change))
}

pub fn material_called(code: Str) -> Material? {
  @materials.first_where(known => known.has_code(code))
}

pub fn put_material(material: Material) { @saved.change(frame => frame.put_material(material)) }

pub action remove_material(code: Text) {
  overlap if running

  removed = material_called(code) else return
  @saved.change(frame => frame.remove_material(code))
  if not await toasts.show_with_button("Removed {removed.code}.", "Undo") { return }

  // Its code may have been given to a new material meanwhile.
  if material_called(code) is none { put_material(removed) }
}

pub fn open_tube(id: Int) { @open_id.set(id) }

// The new tube goes after the open one, and is opened.
pub fn add_tube(new_tube: Tube) { insert_tube(new_tube, @position + 1) }

pub action remove_open_tube() {
  overlap if running

  (removed, index) = (copy @tube, copy @position)
  @saved.change(frame => frame.remove_tube(removed.id))
  open_tube(@tubes[min(index, @tubes.size - 1)].id)
  if await toasts.show_with_button("Removed {removed.title()}.", "Undo") {
    insert_tube(removed, index)
  }
}

fn insert_tube(new_tube: Tube, index: Size) {
  open_tube(@saved.change(frame => frame.insert_tube(new_tube, index)))
}

// What was removed from one frame mustn't be put back in another.
task withdraw_undo {
  restart on @edition

  remove_open_tube.stop()
  remove_material.stop()
}

pub fn replace_frame(replacement: Frame) {
  @replacements.change(count => count += 1)
  @saved.set(replacement)
  results.forget()
  open_tube(replacement.tubes[0].id)
}
