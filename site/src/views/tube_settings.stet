// The tube's name and size, and the shop's rule for edges. A number is saved as its field is left.
import fields
import ../entry { Entry }
import ../rules/tube { Diameter, Gap, Length, PlyLimit }
import ../workshop
import ./field { Field }

data Numbers {
  length: Length,
  mandrel: Diameter,
  overlap: Gap,
  most_ending: PlyLimit,
  ending_within: Gap,
}

Numbers is fields.Fields

live saved = Numbers {
  length: workshop.tube.length,
  mandrel: workshop.tube.mandrel,
  overlap: workshop.tube.overlap,
  most_ending: workshop.tube.most_ending,
  ending_within: workshop.tube.ending_within,
}

pub view TubeSettings() {
  <section>
    <h2>"Tube"</h2>
    <div class="fields">
      <label class="tube-name">
        "Name"
        <input
          id="tube-name"
          autocomplete="off"
          value={workshop.tube.name}
          on.input={workshop.change_tube((edit it) => it.name = copy value)}
        />
      </label>
      <Setting label="Length, mm" name="length"/>
      <Setting label="Mandrel ⌀, mm" name="mandrel"/>
      <Setting label="Overlap, mm" name="overlap"/>
      <Setting label="Most ending" name="most_ending"/>
      <Setting label="Within, mm" name="ending_within"/>
    </div>
    <p class="footnote">
      "A place is underlined if more than {@saved.most_ending.with_noun("ply ends", "plies end")} "
      "within {@saved.ending_within} mm."
    </p>
  </section>
}

// Each has its own entry, so that a mistake in one doesn't keep the others from being saved.
view Setting(label: Str, name: Str) {
  var typed = Entry.of(@saved)

  // A message that waited until the field was left would move the page under a click.
  live changed = with_field(@saved, name, @typed.text(name))
  live problems = @changed.problems<Numbers>()

  task follow_saved {
    restart on Entry.of(@saved).text(name)

    @typed = Entry.of(@saved)
  }

  fn submit() {
    if @changed.read<Numbers>() is some(numbers) { save(numbers) }
  }

  <Field
    label={label}
    name={name}
    entry={edit @typed}
    problems={@problems}
    inputmode="decimal"
    on.change={submit()}
  />
}

fn with_field(numbers: Numbers, name: Str, text: Str) -> Entry {
  var changed = Entry.of(numbers)
  changed.set(name, text)
  changed
}

fn save(numbers: Numbers) {
  Numbers { length, mandrel, overlap, most_ending, ending_within } = numbers
  workshop.change_tube((edit it) => it = tube.Tube {
    ..it,
    length,
    mandrel,
    overlap,
    most_ending,
    ending_within,
  })
}
