// The builder's materials, which all of his tubes share.
import icons { Icon }
import widgets/dialog
import ../entry { Entry }
import ../rules/material { Material }
import ../words
import ../workshop
import ./field { Field }

type Editing = new | existing(Material)

pub view Materials() {
  var editing: Editing? = none

  <section>
    <header class="row">
      <h2>"Materials"</h2>
      <button class="ghost small end" on.click={@editing = :new}>
        <Icon name={icons.plus}/>"Add material"
      </button>
    </header>
    <ul class="materials">
      for known in workshop.materials {
        <li><Row material={known} on.edit={@editing = :existing(known)}/></li>
      }
    </ul>
    <p class="footnote">
      "A ply is {workshop.materials[0].code} unless its code names another. The figures that came with "
      "this page are only typical, so enter those from your own data sheets."
    </p>
    if @editing is some(subject) {
      <MaterialDialog subject={subject} on.close={@editing = none}/>
    }
  </section>
}

view Row(material: Material, on.edit) {
  <button class="plain material" aria-label="Edit {material.code}" on.click={on.edit()}>
    <code>{material.code}</code>
    <span>
      {material.name}
      <small>
        "{words.millimeters(material.thickness.units)} mm, {material.grams_per_square_meter} g/m², "
        "{words.without_zeros("{material.along}")} GPa"
      </small>
    </span>
    <Icon name={icons.pencil}/>
  </button>
}

// A new material starts with the first one's figures, to be typed over.
fn first_entry(subject: Editing) -> Entry {
  if subject is :existing(known) { return Entry.of(known) }
  var blank = Entry.of(workshop.materials[0])
  blank.set("code", "")
  blank.set("name", "")
  blank
}

view MaterialDialog(subject: Editing, on.close) {
  var typed = first_entry(subject)
  var has_tried = false

  live problems = if @has_tried { problems_with(@typed, subject) } else { Map<Text, Text>() }

  live saved = if subject is :existing(known) { workshop.material_called(known.code) } else { none }

  task follow_other_tabs {
    restart on @saved

    if @saved is some(latest) { @typed.follow(latest) }
  }

  fn save() {
    @has_tried = true
    if @problems.is_empty() and @typed.read<Material>() is some(valid) {
      workshop.put_material(valid)
      on.close()
    }
  }

  // A click outside doesn't close it, so that typed figures aren't lost to a slip.
  <dialog.AlertDialog aria-label="Material" on.close={on.close()}>
    <form on.submit={save()}>
      <h2>
        if subject is :existing(known) { "Edit {known.code}" } else { "New material" }
      </h2>
      <div class="fields">
        <EntryField
          label="Code"
          name="code"
          entry={edit @typed}
          problems={@problems}
          disabled={subject != :new}
        />
        <EntryField
          label="Description"
          name="name"
          entry={edit @typed}
          problems={@problems}
          is_wide
        />
        for (name, label) in figures key name {
          <EntryField
            label={label}
            name={name}
            entry={edit @typed}
            problems={@problems}
            inputmode="decimal"
          />
        }
      </div>
      <p class="footnote">"Give the figures for one cured ply, with its resin."</p>
      <footer>
        if subject is :existing(known) and known.code != workshop.materials[0].code {
          <button
            type="button"
            class="ghost danger remove"
            on.click={
              workshop.remove_material(known.code)
              on.close()
            }
          >
            "Remove"
          </button>
        }
        <button type="button" on.click={on.close()}>"Cancel"</button>
        <button class="primary">"Save"</button>
      </footer>
    </form>
  </dialog.AlertDialog>
}

view EntryField(
  label: Str,
  name: Str,
  edit entry: Entry,
  problems: Map<Text, Text>,
  is_wide: Bool = false,
  ...input,
) {
  <Field
    label={label}
    text={@entry.text(name)}
    problem={problems.get(name)}
    is_wide={is_wide}
    on.type={@entry.set(name, value)}
    ...
  />
}

const figures: List<(Text, Text)> = [
  ("thickness", "Thickness, mm"),
  ("grams_per_square_meter", "Weight, g/m²"),
  ("poisson", "Poisson's ratio"),
  ("along", "Along, E₁ GPa"),
  ("across", "Across, E₂ GPa"),
  ("shear", "Shear, G₁₂ GPa"),
]

fn problems_with(typed: Entry, subject: Editing) -> Map<Text, Text> {
  var problems = typed.problems<Material>()

  // The one rule about the whole record is shown at the field that's likeliest to be wrong.
  if problems.swap_remove("") is some(problem) { problems["across"] = problem }
  if subject == :new and workshop.materials.any(known => known.has_code(typed.text("code"))) {
    problems["code"] = "You already have this code."
  }

  problems
}
