import ./helpers { comma_mistake, trimmed_down_tube, mistake_in, plies_of, problem_in, report_for }
import ./ply { Extent }

fn angles(code: Str) -> Text { plies_of(code).map(ply => "{ply.angle}").join(" ") }

fn materials(code: Str) -> Text { plies_of(code).map(ply => Text(ply.material.code)).join(" ") }

test "plies are laid in the order that they're written" {
  expect angles("0/45, -30\n\n  90 # hoop / 15\n+15°/\n−60") == "0 45 -30 90 15 -60"
  expect angles("") == "" and angles(" # only a note\n") == ""
}

test "a pair is two plies, in the order of its signs" {
  expect angles("±45/∓30") == "45 -45 -30 30"
  expect angles("+-45/-+30/+/-15") == "45 -45 -30 30 15 -15"
}

test "every spelling of a pair keeps the order of its signs" {
  for plus_first in ["±", "+-", "+/-"] { expect angles("0/{plus_first}45") == "0 45 -45" }
  for minus_first in ["∓", "-+", "-/+"] { expect angles("0/{minus_first}45") == "0 -45 45" }
}

expect angles("-90/-0") == "90 0"

test "repeats and mirrors apply from left to right" {
  expect angles("0x3/±45_2") == "0 0 0 45 -45 45 -45"
  expect angles("[0/90]2s") == "0 90 0 90 90 0 90 0"
  expect angles("[0/90]s x2") == "0 90 90 0 0 90 90 0"
  expect angles("[0/±45/90]o") == "0 45 -45 90 -45 45 0"
  expect angles("[(±30)2/0]S") == "30 -30 30 -30 0 0 -30 30 -30 30"
}

test "a mirror may be written as a subscript, as papers do" {
  expect angles("[0_2/±45]_s") == "0 0 45 -45 -45 45 0 0"
  expect report_for("[0_2/±45]_s", tube: trimmed_down_tube).cuts[7].greatest() == 1429
  expect angles("[0/45/90]_o") == "0 45 90 45 0"
  expect angles("[0/90]_2s") == "0 90 0 90 90 0 90 0"
  expect problem_in("45_o") == "_o → An odd mirror needs at least two plies."
  expect problem_in("[0/90]_") == "_ → Expected how many times to repeat, as in 0x3."
  expect problem_in("[0/90]xs") == "s → Expected how many times to repeat, as in 0x3."
}

test "a material belongs to the next ply or group, and the nearest one wins" {
  expect materials("0/HM 0/0") == "SM HM SM"
  expect materials("hm:[0/TW 0/±45]/0") == "HM TW HM HM SM"
}

test "each ply knows where its angle is written" {
  code = "HM [0 / ±45°]s # twice"
  expect plies_of(code).map(ply => Text(code[ply.code.start..ply.code.end]))
    == ["0", "±45°", "±45°", "±45°", "±45°", "0"]
}

test "a mistake is explained, at the place where it is" {
  expect problem_in("0/120") == "120 → Angles go from -90 to 90."
  expect problem_in("22.5") == "22.5 → Use a whole number here."
  expect problem_in("0 45") == "45 → Expected / or a new line before this."
  expect problem_in("[0/90] 45") == "45 → Expected / or a new line before this."
  expect problem_in("0/\n") == "/ → Another ply has to follow this."
  expect problem_in("0/é") == "é → Expected an angle, such as 0, -45 or ±30."
  expect problem_in("HM\n0") == "HM → Expected an angle, such as 0, -45 or ±30."
  expect problem_in("[0/90") == "[ → This bracket needs its ]."
  expect problem_in("(0/90]") == "( → This bracket needs its )."
  expect problem_in("0]") == "] → This bracket was never opened."
  expect problem_in("[ ]s") == "[ ] → These brackets are empty."
  expect problem_in("45x0") == "0 → A repeat has to be 1 or more."
  expect problem_in("45x") == "x → Expected how many times to repeat, as in 0x3."
  expect problem_in("45o") == "o → An odd mirror needs at least two plies."
  expect problem_in("T8 0") == "T8 → There's no material called T8. You have SM, HM, TW, GL."
}

test "a comma between digits is refused, and the first one is underlined" {
  cases: List<(Text, Text)> = [
    ("±22", "5"),
    ("0x3 @0..120 step 12", "5"),
    ("0 @0..1", "000"),
    ("0x2", "45"),
    ("0", "45,90"),
    // The digits before these commas would be a mistake of another kind.
    ("0 @100..1", "000"),
    ("0 @1", "000..end"),
    ("0x0", "5"),
  ]
  for (before, after) in cases {
    expect mistake_in("{before},{after}") == comma_mistake(before.size)
  }
}

test "any other comma separates plies, or is part of a comment" {
  expect angles("0, 45, 90") == "0 45 90" and angles("0 ,45°,90") == "0 45 90"
  expect angles("0,-45,+45") == "0 -45 45" and angles("[0/90],45") == "0 90 45"
  expect angles("0 # 22,5 and 02") == "0"
}

test "an angle that starts with a needless 0 is refused, as a pasted subscript would be" {
  advice = "An angle can't have a leading 0. Write a repeat as in 0x2."
  expect problem_in("[02/90]s") == "02 → {advice}"
  for angle in ["00", "-05", "±045", "02°", "0100"] {
    expect problem_in(angle) == "{angle} → {advice}"
  }

  expect angles("[0x2/90]s") == "0 0 90 90 0 0"
}

test "a count or a position may start with 0" {
  expect plies_of("0 @040..120").map(ply => ply.extent) == [Extent { from: 40, to: 120 }]
  expect angles("0x02/[90]02") == "0 0 90 90"
}

test "a layup may have 200 plies, and no more" {
  expect plies_of("[0/90]50s").size == 200
  expect problem_in("[0/90]50s\n45") == "45 → That makes more than 200 plies."
  expect problem_in("0x101s") == "0x101s → That makes more than 200 plies."
  expect problem_in("0x99999999999999999999999").ends_with("more than 200 plies.")
  expect problem_in("[".repeat(5000)) == "[ → Brackets can only go 12 deep."
}

test "an angle may be 90 and brackets may go 12 deep, and no further" {
  expect problem_in("91") == "91 → Angles go from -90 to 90."
  expect problem_in("-91") == "-91 → Angles go from -90 to 90."
  expect angles("{"[".repeat(12)}90{"]".repeat(12)}") == "90"
  expect problem_in("{"[".repeat(13)}90{"]".repeat(13)}") == "[ → Brackets can only go 12 deep."
}

// Each of these changes a code, and does the same to a plain list of its angles.
type Edit = add(Angle) | add_pair(Degrees) | twice | mirror | odd_mirror | put_first(Angle)
type Degrees = Int where 1 <= it <= 89

test "any nesting of shorthand gives what writing it out by hand does" (edits: List<Edit>) {
  var code = "0/90", by_hand: List<Int> = [0, 90]
  for step in edits[..min(edits.size, 6)] {
    before = copy by_hand
    match step {
      :add(angle) => {
        code = "{code}/{angle}"
        by_hand.push(angle)
      }
      :add_pair(angle) => {
        code = "{code}\n±{angle}"
        by_hand.extend([Int(angle), -angle])
      }
      :put_first(angle) => {
        code = "{angle}, {code}"
        by_hand.insert(0, angle)
      }
      :twice => {
        code = "[{code}]2"
        by_hand.extend(before)
      }
      :mirror => {
        code = "[{code}]s"
        for i in reverse 0..before.size { by_hand.push(before[i]) }
      }
      :odd_mirror => {
        code = "({code})o"
        for i in reverse 0..before.size - 1 { by_hand.push(before[i]) }
      }
    }
  }

  expect plies_of(code).map(ply => Int(ply.angle)) == by_hand
}

const tokens: List<Text> = [
  "0", "45", "±", "-", "/", "\n", " ", "[", "]", "s", "o", "x", "2", "HM", "#", "é", ".", "(", ")",
  "@", "@0..9", "..", "end", "step", "per",
]

test "any jumble is either read, or has a mistake that can be underlined" (picks: List<u8>) {
  code = picks.map(pick => tokens[Int(pick) % tokens.size]).join("")
  expect not problem_in(code).starts_with(" → ")
}
