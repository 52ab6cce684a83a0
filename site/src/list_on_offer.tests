// Whatever is done to the page, a list that's printed or downloaded is for the code and the sizes
// that it shows.
import math
import random
import test_tabs { BrowserTab, open_tab }
import ./helpers { downloaded_by, mark_in, offers_no_list, open_on, printed_by, store_frame }
import ./rules/helpers as rules
import ./rules/material { Millimeters }
import ./rules/tube { Tube }

with test_tabs

// After each random step, the list has to be `expected`, or be withheld if that's none.
fn check_walk(
  tab: BrowserTab,
  seed: Int,
  step: fn(BrowserTab, edit random.Rng),
  expected: fn(BrowserTab) -> List<Text>?,
) {
  var dice = random.new(seed), offered = 0, withheld = 0
  for _ in 0..30 {
    step(tab, edit dice)
    if expected(tab) is some(pieces) {
      expect mark_in(tab) == []
      match dice.below(4) {
        0 => expect printed_by(tab) == pieces
        1 => expect downloaded_by(tab) == pieces
        else => expect downloaded_by(tab, keeps_focus: true) == pieces
      }

      offered += 1
    } else {
      expect mark_in(tab).size == 1 and offers_no_list(tab)
      withheld += 1
    }
  }

  expect offered >= 5 and withheld >= 5
}

const number_fields: List<Text> = [
  "Length, mm", "Mandrel ⌀, mm", "Overlap, mm", "Trim, mm", "Most ending", "Within, mm",
]

// Any of the fields takes the first texts, and refuses the second.
const sound_sizes: List<Text> = ["12", "30", "47"]
const refused_sizes: List<Text> = ["", "31,750", "7.5555", "9999", "-1", "x"]

// The second can't be read.
const codes: List<Text> = ["0/90", "0/90/", "±45/0 @5..end"]

fn tubes_on(mandrel: tube.Diameter) -> List<Tube> {
  List.filled_by(2, i => Tube { id: i + 1, name: "Tube {i + 1}", code: codes[0], mandrel })
}

// The pieces for what's in the page's fields, or none if one of them has a mistake.
fn pieces_for_fields(tab: BrowserTab) -> List<Text>? {
  (code, texts) = (tab.value("Layup code"), number_fields.map(field => tab.value(field)))
  if code == codes[1] or texts.any(text => refused_sizes.has(text)) { return none }
  shown = Tube {
    ..rules.test_tube,
    length: texts[0].to_int() else panic("it's a sound length"),
    mandrel: Millimeters.read(texts[1]) else panic("it's a sound mandrel"),
    overlap: texts[2].to_int() else panic("it's a sound overlap"),
    trim: texts[3].to_int() else panic("it's a sound trim"),
  }

  rules.report_for(code, tube: shown).cuts
    .map(cut => "{cut.length()} × {cut.greatest() / 10}.{cut.greatest() % 10}")
}

fn take_a_step(tab: BrowserTab, edit dice: random.Rng) {
  field = number_fields[dice.below(number_fields.size)]
  match dice.below(10) {
    0 | 1 => {
      tab.type(field, refused_sizes[dice.below(refused_sizes.size)])
      if dice.below(2) == 0 { tab.press("tab") }
    }
    2 => tab.type("Layup code", codes[dice.below(codes.size)])
    3 => tab.click("Tube {1 + dice.below(2)}")
    4 => store_frame(tab, tubes_on(Millimeters.units(50_000 + dice.below(9000))))
    else => {
      refused = number_fields.first_where(it => refused_sizes.has(tab.value(it)))
      tab.type(refused else field, sound_sizes[dice.below(sound_sizes.size)])
      if dice.below(2) == 0 { tab.press("tab") }
    }
  }
}

test "whatever is typed, opened or saved elsewhere, a list is on offer just for what the fields show" {
  set_time_limit(120s)
  tab = open_tab("/")
  store_frame(tab, tubes_on(42))
  check_walk(tab, each(1..=3), take_a_step, pieces_for_fields)
}

// Each field that shapes the mandrel, with some texts for it. The first ones fit together, and only
// "x" can't be read.
const mandrel_texts: List<(Text, List<Text>)> = [
  ("Length, mm", ["160", "200", "100"]),
  ("Mandrel ⌀, mm", ["34", "44", "20"]),
  ("End ⌀, mm", ["44", "", "30", "x"]),
  ("Taper from, mm", ["40", "", "100", "x"]),
  ("Taper to, mm", ["120", "", "90", "x"]),
]

// One ply's piece on the mandrel that the fields show, worked out by hand. It's none if a
// field can't be read or the taper doesn't fit.
fn piece_for_mandrel(tab: BrowserTab) -> List<Text>? {
  texts = mandrel_texts.map(((field, _)) => tab.value(field))
  if texts.has("x") { return none }
  (length, first) = (try texts[0].to_int(), try texts[1].to_int())
  last = texts[2].to_int() else first
  if last == first { return ["{length} × {width_on(F64(first))}"] }

  (from, to) = (texts[3].to_int() else 0, texts[4].to_int() else length)
  if from >= to or to > length or (last - first).abs() * 5 > to - from { return none }
  var widths: List<Text> = ["{width_on(F64(first))} at 0"]
  if from > 0 { widths.push("{width_on(F64(first))} at {from}") }
  if to < length { widths.push("{width_on(F64(last))} at {to}") }
  ["{length} × {widths.join(" ")} {width_on(F64(last))} at {length}"]
}

fn width_on(diameter: F64) -> Text {
  ((math.pi * (diameter + 0.125) * 10.0).ceil() / 10.0 + 5.0).to_fixed(1)
}

fn change_the_mandrel(tab: BrowserTab, edit dice: random.Rng) {
  (field, texts) = mandrel_texts[dice.below(5)]
  match dice.below(8) {
    0 => tab.reload()
    1 => store_frame(tab, [Tube { ..rules.head_tube, taper_to: 60 + dice.below(120), code: "0" }])
    2..=4 => tab.type(field, texts[dice.below(texts.size)])
    else => {
      strayed = mandrel_texts.last_where(((name, sound)) => tab.value(name) != sound[0])
      if strayed is some((name, sound)) { tab.type(name, sound[0]) }
    }
  }

  if dice.below(2) == 0 { tab.press("tab") }
  if mark_in(tab) == ["Leave the field to see this tube."] { tab.press("tab") }
}

test "however the mandrel is changed, a list is on offer just for the one that the fields show" {
  set_time_limit(120s)
  check_walk(open_on(rules.head_tube, "0"), each(1..=3), change_the_mandrel, piece_for_mandrel)
}
