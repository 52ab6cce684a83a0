// The tube's name and size, and the shop's rule for edges. A number is saved as its field is left.
import browser
import fields
import ../entry { Entry }
import ../rules/mandrel { Misfit }
import ../rules/tube { Diameter, Gap, Length, PlyLimit }
import ../workshop
import ./field { Field }

data Numbers {
  length: Length,
  mandrel: Diameter,
  overlap: Gap,
  most_ending: PlyLimit,
  ending_within: Gap,
}

Numbers is fields.Fields

// Each is named as its field of Numbers is.
pub table Setting | label: Str {
  length          | "Length, mm"
  mandrel         | "Mandrel ⌀, mm"
  overlap         | "Overlap, mm"
  most_ending     | "Most ending"
  ending_within   | "Within, mm"
}

live saved = Numbers {
  length: workshop.tube.length,
  mandrel: workshop.tube.mandrel,
  overlap: workshop.tube.overlap,
  most_ending: workshop.tube.most_ending,
  ending_within: workshop.tube.ending_within,
}

var typed = Entry.of(@saved)

// A message that waited until the field was left would move the page under a click.
live problems = @typed.problems<Numbers>()

// The first field that can't be read. While there is one, the saved tube isn't the one that's
// shown.
pub live refused: Setting? = Setting.all.first_where(setting => @problems.has(setting.name))

pub live misfit: Misfit? = mandrel.misfit_of(workshop.tube)

table explain(misfit: Misfit) -> Str {
  :no_length    => "The taper has no length. It has to start before it ends."
  :off_the_tube => "The taper is off the tube. It has to end within the tube's length."
  :too_steep    => "The taper is too steep. The diameter may change by at most 1 mm in every 5 mm."
}

pub view TubeSettings() {
  <section on.mount={window.on_beforeprint(_ => submit_all())}>
    <h2>"Tube"</h2>
    <div class="fields">
      <label class="tube-name">
        "Name"
        <input
          id="tube-name"
          autocomplete="off"
          value={workshop.tube.name}
          on.input={workshop.change_tube((edit it) => it.name = copy value)}
        />
      </label>
      for setting in Setting.all { <SettingField setting={setting}/> }
    </div>
    if @misfit is some(found) { <p class="misfit danger" role="alert">{explain(found)}</p> }
    <p class="footnote">
      "A place is underlined if more than {@saved.most_ending.with_noun("ply ends", "plies end")} "
      "within {@saved.ending_within} mm."
    </p>
  </section>
}

view SettingField(setting: Setting) {
  live saved_text: Text = Entry.of(@saved).text(setting.name)

  // This also runs as the field appears, which drops what was typed for the last tube.
  task follow_saved {
    restart on @saved_text

    @typed.set(setting.name, @saved_text)
  }

  <Field
    label={setting.label}
    name={setting.name}
    entry={edit @typed}
    problems={@problems}
    inputmode="decimal"
    on.change={submit(setting)}
    // There's no change if a size was saved for a printout, and has then been typed back.
    on.blur={submit(setting)}
  />
}

// A list can be printed or downloaded without leaving a field, and has to be for what's in it.
pub fn submit_all() {
  for setting in Setting.all { submit(setting) }
}

// Each is read by itself, so that a mistake in one doesn't keep the others from being saved.
fn submit(setting: Setting) {
  var changed = Entry.of(@saved)
  changed.set(setting.name, @typed.text(setting.name))
  if changed.read<Numbers>() is some(numbers) and numbers != @saved { save(numbers) }
}

fn save(numbers: Numbers) {
  Numbers { length, mandrel, overlap, most_ending, ending_within } = numbers
  workshop.change_tube((edit it) => it = tube.Tube {
    ..it,
    length,
    mandrel,
    overlap,
    most_ending,
    ending_within,
  })
}
