import ./helpers { Few, test_tube }
import ./samples

type Step = insert(Few) | rename(Few) | remove(Few) | put(Few, material.Thickness) | take_out(Few)

// Some of these differ only in their capitals.
const codes: List<Text> = ["SM", "sm", "HM", "T8", "t8", "GL"]

// A change that broke the frame's `where` would panic here.
test "after any changes, a frame is sound, and reads back as it was saved" (steps: List<Step>) {
  var frame = samples.starting_frame
  for step in steps[..min(steps.size, 30)] {
    match step {
      :insert(index) => _ = frame.insert_tube(test_tube, index)
      :rename(id) => {
        frame.change_tube(id, (edit it) => it.name = "“Tube” {id}")
        expect frame.tubes.all(it => (it.name == "“Tube” {id}") == (it.id == id))
      }
      :remove(id) => frame.remove_tube(id)
      :put(code, thickness) =>
        frame.put_material(Material { ..material.twill, code: codes[code], thickness })
      :take_out(code) => frame.remove_material(codes[code])
    }
  }

  expect json.try_decode<Frame>(json.encode(frame)) == frame
  expect Frame.from_file(json.encode(frame)) == frame
}

test "nothing is made up: a file that lacks any one field but the trim can't be read" {
  parts = json.encode(samples.starting_frame).split_text(`":`).list()
  expect parts.size > 50
  for i in 1..parts.size {
    misspelled = parts[..i].join(`":`) + `_":` + parts[i..].join(`":`)

    // An older file has no trim, and opens with 0, as the samples have.
    expect Frame.from_file(misspelled)
      == if parts[i - 1].ends_with(`"trim`) { samples.starting_frame } else { none }
  }
}

table LineEnd | spelling: Str {
  unix        | "\n"
  windows     | "\r\n"
  old_mac     | "\r"
}

test "a file's codes have the lines that a text field gives them, however they end" (
  ends: List<LineEnd>,
) {
  var written = samples.starting_frame, shown = samples.starting_frame
  for known in samples.starting_frame.tubes {
    written.change_tube(
      known.id,
      (edit it) => it.code = ends.map(end => "±45{end.spelling}").join(""),
    )
    shown.change_tube(known.id, (edit it) => it.code = "±45\n".repeat(ends.size))
  }

  expect Frame.from_file(json.encode(written)) == shown
}

test "a file keeps a taper as it was entered, whether or not it fits" (
  end_diameter: tube.Diameter?,
  taper_from: tube.Distance?,
  taper_to: tube.Distance?,
) {
  tapered = Tube { ..test_tube, end_diameter, taper_from, taper_to }
  frame = Frame { tubes: [tapered], materials: material.stock }
  expect Frame.from_file(json.encode(frame)) == frame
}

test "a file whose taper has a number out of range is refused" {
  file = json.encode(Frame { tubes: [helpers.head_tube], materials: material.stock })
  expect Frame.from_file(file) is not none
  for (sound, wrong) in [(":44", ":301"), (":40", ":-1"), (":120", ":3001"), (":120", ":120.5")] {
    expect Frame.from_file(file.replace(sound, wrong)) is none
  }
}
