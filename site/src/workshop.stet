// The builder's frame, which is saved as he works, and the report on the tube that he has open.
import storage
import widgets/toasts
import ./rules/material { Material }
import ./rules/reader { Problem }
import ./rules/report { Report }
import ./rules/samples
import ./rules/tube { Tube }

live saved = storage.slot("frame", samples.starting_frame)

pub live materials = @saved.value.materials
pub live tube = @saved.value.tubes[0]

pub live outcome = report.of(@tube, @materials)

pub live problem: Problem? = if @outcome is :unreadable(found) { found } else { none }

// The report on the code as it stands, if that can be read.
pub live current: Report? = if @outcome is :read(found) { found } else { none }

// Most codes can't be read halfway through a word, so the last picture stays up meanwhile.
pub live shown: Report? = if @current is none and @last_read?.tube.id == @tube.id {
  @last_read
} else {
  @current
}

var last_read: Report? = none

task remember_report {
  restart on @current

  if @current is not none { @last_read = @current }
}

pub fn change_tube(change: pure fn(edit Tube)) {
  id = @tube.id
  @saved.change(frame => frame.change_tube(id, change))
}

pub fn put_material(material: Material) { @saved.change(frame => frame.put_material(material)) }

pub action remove_material(material: Material) {
  overlap if running

  @saved.change(frame => frame.remove_material(material.code))
  if not await toasts.show_with_button("Removed {material.code}.", "Undo") { return }

  // Its code may have been given to a new material meanwhile.
  if not @materials.any(known => known.has_code(material.code)) { put_material(material) }
}
