// What's typed in the open tube's number fields. A size is saved as its field is left.
import fields
import ./entry { Entry }
import ./rules/mandrel { Misfit }
import ./rules/tube { Tube }
import ./workshop

// A tube's sizes, each named as its field of Tube is. `blank` says what it means if it's left
// empty.
pub table Setting | label: Str       | blank: Str? {
  length          | "Length, mm"     | none
  mandrel         | "Mandrel ⌀, mm"  | none
  end_diameter    | "End ⌀, mm"      | "Same"
  taper_from      | "Taper from, mm" | "Start"
  taper_to        | "Taper to, mm"   | "End"
  overlap         | "Overlap, mm"    | none
  trim            | "Trim, mm"       | none
  most_ending     | "Most ending"    | none
  ending_within   | "Within, mm"     | none
}

// Every size has a setting, and every setting is a size. The first name is the whole record's.
expect fields.blank<Tube>.map(field => field.name)
  == ["", "id", "name", "code"] + Setting.all.map(setting => Text(setting.name))

// The open tube with nothing but its sizes, so that typing its code or its name doesn't change
// this.
live saved = Tube { ..workshop.tube, id: 0, name: "", code: "" }

fn resized(original: Tube, sizes: Tube) -> Tube {
  Tube { ..sizes, id: original.id, name: original.name, code: original.code }
}

pub var typed = Entry.of(@saved)

// A message that waited until the field was left would move the page under a click.
pub live problems = @typed.problems<Tube>()

// The first field that can't be read. While there is one, the saved tube isn't the one that's
// shown.
pub live refused: Setting? = Setting.all.first_where(setting => @problems.has(setting.name))

// The tube that will be saved once the fields are left.
pub live typed_tube = resized(workshop.tube, with_typed(Setting.all))

pub live misfit: Misfit? = mandrel.misfit_of(@typed_tube)

pub fn saved_text(setting: Setting) -> Text { Entry.of(@saved).text(setting.name) }

pub fn set_text(setting: Setting, text: Str) { @typed.set(setting.name, text) }

// A list can be printed or downloaded without leaving a field, and has to be for what's in it.
pub fn submit_all() {
  for setting in Setting.all { submit(setting) }
}

pub fn submit(setting: Setting) {
  sizes = with_typed([setting])
  if sizes != @saved { workshop.change_tube((edit it) => it = resized(it, sizes)) }
}

// The saved sizes, with what's typed for these settings. A mistake in one doesn't keep the others
// from being taken.
fn with_typed(settings: [Setting]) -> Tube {
  var changed = Entry.of(@saved)
  for setting in settings {
    if not @problems.has(setting.name) { changed.set(setting.name, @typed.text(setting.name)) }
  }

  changed.read<Tube>() else panic("each of these can be read")
}
