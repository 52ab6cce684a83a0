// What's typed in the open tube's number fields. A size is saved as its field is left.
import fields
import ./entry { Entry }
import ./rules/mandrel { Misfit }
import ./rules/report { Report }
import ./rules/tube { Diameter, Distance, Gap, Length, PlyLimit, Tube }
import ./workshop

data Numbers {
  length: Length,
  mandrel: Diameter,
  end_diameter: Diameter?,
  taper_from: Distance?,
  taper_to: Distance?,
  overlap: Gap,
  trim: Gap,
  most_ending: PlyLimit,
  ending_within: Gap,
}

Numbers is fields.Fields

// Each is named as its field of Numbers is. `blank` says what it means if it's left empty.
pub table Setting | label: Str       | blank: Str? {
  length          | "Length, mm"     | none
  mandrel         | "Mandrel ⌀, mm"  | none
  end_diameter    | "End ⌀, mm"      | "Same"
  taper_from      | "Taper from, mm" | "Start"
  taper_to        | "Taper to, mm"   | "End"
  overlap         | "Overlap, mm"    | none
  trim            | "Trim, mm"       | none
  most_ending     | "Most ending"    | none
  ending_within   | "Within, mm"     | none
}

live saved = Numbers {
  length: workshop.tube.length,
  mandrel: workshop.tube.mandrel,
  end_diameter: workshop.tube.end_diameter,
  taper_from: workshop.tube.taper_from,
  taper_to: workshop.tube.taper_to,
  overlap: workshop.tube.overlap,
  trim: workshop.tube.trim,
  most_ending: workshop.tube.most_ending,
  ending_within: workshop.tube.ending_within,
}

pub var typed = Entry.of(@saved)

// A message that waited until the field was left would move the page under a click.
pub live problems = @typed.problems<Numbers>()

// The first field that can't be read. While there is one, the saved tube isn't the one that's
// shown.
pub live refused: Setting? = Setting.all.first_where(setting => @problems.has(setting.name))

// The tube that will be saved once the fields are left.
pub live typed_tube = resized(workshop.tube, with_typed(Setting.all))

pub live misfit: Misfit? = mandrel.misfit_of(@typed_tube)

// While the saved taper doesn't fit, this is the report for one that has been typed and does.
pub live mended: Report? = if workshop.outcome is :misfit(_) {
  if report.of(@typed_tube, workshop.materials) is :read(found) { found } else { none }
} else {
  none
}

// If the results waited until the field was left, a click on Download CSV would only leave it.
task show_mended {
  restart on @mended

  if @mended is some(found) { workshop.renew_picture(found) }
}

pub fn saved_text(setting: Setting) -> Text { Entry.of(@saved).text(setting.name) }

pub fn set_text(setting: Setting, text: Str) { @typed.set(setting.name, text) }

// A list can be printed or downloaded without leaving a field, and has to be for what's in it.
pub fn submit_all() {
  for setting in Setting.all { submit(setting) }
}

pub fn submit(setting: Setting) {
  numbers = with_typed([setting])
  if numbers != @saved { workshop.change_tube((edit it) => it = resized(it, numbers)) }
}

// The saved numbers, with what's typed for these settings. A mistake in one doesn't keep the others
// from being taken.
fn with_typed(settings: [Setting]) -> Numbers {
  var changed = Entry.of(@saved)
  for setting in settings {
    if not @problems.has(setting.name) { changed.set(setting.name, @typed.text(setting.name)) }
  }

  changed.read<Numbers>() else panic("each of these can be read")
}

fn resized(original: Tube, numbers: Numbers) -> Tube {
  Tube {
    ..original,
    length: numbers.length,
    mandrel: numbers.mandrel,
    end_diameter: numbers.end_diameter,
    taper_from: numbers.taper_from,
    taper_to: numbers.taper_to,
    overlap: numbers.overlap,
    trim: numbers.trim,
    most_ending: numbers.most_ending,
    ending_within: numbers.ending_within,
  }
}
