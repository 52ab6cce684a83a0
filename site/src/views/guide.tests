import ../rules/helpers { plies_of }

// Each ply's angle, with its material and its place if they aren't the usual ones.
fn laid(code: Str) -> Text {
  plies_of(code)
    .map(ply => {
      fiber = if ply.material.code == "SM" { "" } else { "{ply.material.code} " }
      place = if ply.extent.length() == 600 { "" } else { " {ply.extent.from}–{ply.extent.to}" }
      "{fiber}{ply.angle}{place}"
    })
    .join(", ")
}

test "the guide's words are beside what each example lays on a 600 mm tube" {
  expect examples.map(example => "{example.meaning} → {laid(example.code)}") == [
    "Plies, from the mandrel out. A new line works as / does. → 0, 45, 90",
    "A pair, +45 and then −45. ±45 is the same. → 45, -45",
    "Three of a ply. → 0, 0, 0",
    "A group, twice. → 0, 90, 0, 90",
    "Mirrored: 0/45/45/0. _s is the same. → 0, 45, 45, 0",
    "Mirrored about the last ply: 0/45/90/45/0. _o is the same. → 0, 45, 90, 45, 0",
    "A mirror is of one ply, pair or group: 0/45/90/90. → 0, 45, 90, 90",
    "Another material, for one ply, pair or group. → HM 0, HM 90",
    "A patch of one ply or group, from 40 to 120 mm. → 0 40–120",
    "Measured from the middle or the far end. → 0 300–580",
    "Each ply is 15 mm shorter at its free edges. → 0 0–90, 0 0–75, 0 0–60",
    "Stepped two plies at a time. → 45 0–90, -45 0–90, 45 0–75, -45 0–75",
    "The rest of the line is ignored. → ",
  ]
}
