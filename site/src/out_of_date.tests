// A cutting list that's printed or downloaded is for the code and the sizes that the page shows.
import csv
import math
import random
import test_tabs { BrowserTab, css, open_tab, wait }
import ./helpers {
  findings_of, mark_in, open_on, open_with, pick_from_menu, store_frame, summary_of, type_and_leave,
  widths_in, widths_of,
}
import ./rules/helpers as rules
import ./rules/material { Millimeters }
import ./rules/tube { Tube }

with test_tabs

// Each piece's length and width, as in "620 × 137.4" or "400 × 99.7 at 0 55.7 at 400".
fn printed_by(tab: BrowserTab) -> List<Text> {
  tab.set_printing(true)
  cells = tab.texts(css(".cutting tbody td"))
  tab.set_printing(false)
  cells.chunks(6).map(row => "{row[4]} × {row[5]}".replace(" mm", ""))
}

// On some phones, a tap on a button leaves the focus where it was.
fn downloaded_by(tab: BrowserTab, keeps_focus: Bool = false) -> List<Text> {
  // Chromium drops any downloads past the tenth in a second.
  wait(1s)
  earlier = tab.downloads().size
  if keeps_focus { tab.fire_event("Download CSV", "click") } else { tab.click("Download CSV") }
  [file] = tab.downloads()[earlier..] else panic("there should be one download")
  csv.rows(file.text(), ',')[1..].map(row => {
    if row.size == 7 { return "{row[5]} × {row[6]}" }
    pairs = row[6..].chunks(2).filter(pair => pair != ["", ""])
    "{row[5]} × {pairs.map(pair => "{pair[1]} at {pair[0]}").join(" ")}"
  })
}

fn offers_no_list(tab: BrowserTab) -> Bool {
  tab.count(css(".cutting")) == tab.count(css("[inert] .cutting")) and printed_by(tab) == []
}

test "a refused mandrel withholds the list, and one click downloads it once that's mended" {
  tab = open_with("0/90")
  tab.type("Mandrel ⌀, mm", "31,750")
  expect mark_in(tab) == ["Out of date. Mend the field “Mandrel ⌀, mm”."]
  expect offers_no_list(tab)

  tab.type("Mandrel ⌀, mm", "31,75")
  expect mark_in(tab) == []
  expect downloaded_by(tab) == ["620 × 105.2", "620 × 106.0"]
}

test "the results are out of date until every refused field is mended" {
  tab = open_with("0/90")
  tab.type("Length, mm", "455.5")
  tab.type("Overlap, mm", "7.5")
  expect mark_in(tab) == ["Out of date. Mend the field “Length, mm”."]
  tab.type("Length, mm", "455")
  expect mark_in(tab) == ["Out of date. Mend the field “Overlap, mm”."] and offers_no_list(tab)

  type_and_leave(tab, "Overlap, mm", "7")
  expect mark_in(tab) == [] and printed_by(tab) == ["455 × 139.4", "455 × 140.2"]
}

test "they're still out of date if the field is mended and the code isn't" {
  tab = open_with("0/90/")
  tab.type("Within, mm", "")
  expect mark_in(tab) == ["Out of date. Mend the field “Within, mm”."]
  tab.type("Within, mm", "5")
  expect mark_in(tab) == ["Out of date. This is the last layup that could be read."]
  expect offers_no_list(tab)
}

test "opening another tube drops a refused size, and its mark" {
  tab = open_with("0/90")
  tab.type("Mandrel ⌀, mm", "31,750")
  tab.click("Top tube")
  expect mark_in(tab) == [] and widths_in(tab).size == 13
  tab.click("Down tube")
  expect tab.value("Mandrel ⌀, mm") == "42" and mark_in(tab) == []
  expect downloaded_by(tab) == ["620 × 137.4", "620 × 138.2"]
}

test "the mark moves nothing as it comes and goes, in two columns or in one" {
  tab = open_with("0/90")
  tab.resize(each(1280, 390), 800)
  tab.focus("Mandrel ⌀, mm")
  parts = css(".results > *, .cutting button, .layup, .tube-name")
  places = tab.bounding_boxes(parts)
  tab.type("Mandrel ⌀, mm", "31,750")
  wait(1s)
  expect mark_in(tab).size == 1 and tab.bounding_boxes(parts) == places
  tab.type("Mandrel ⌀, mm", "31,75")
  expect mark_in(tab) == [] and tab.bounding_boxes(parts) == places
}

// On some phones, a tap on a button leaves the focus where it was. test/paper.py does this for
// Print.
test "a size is in the download, though its field hasn't been left" {
  tab = open_with("0/90")
  tab.type("Mandrel ⌀, mm", "31,75")
  expect downloaded_by(tab, keeps_focus: true) == ["620 × 105.2", "620 × 106.0"]
}

test "a refused trim withholds the list, and one that's being typed is downloaded and kept" {
  set_time_limit(120s)
  tab = open_with("0/90")
  expect tab.value("Trim, mm") == "0"
  for (text, reason) in [
    ("101", "Enter a whole number from 0 to 100."),
    ("-1", "Enter a whole number from 0 to 100."),
    ("2.5", "Enter a whole number."),
    ("", "Fill this in."),
  ] {
    tab.type("Trim, mm", text)
    expect tab.texts(css(".field small")) == [reason]
    expect mark_in(tab) == ["Out of date. Mend the field “Trim, mm”."] and offers_no_list(tab)
  }

  tab.type("Trim, mm", "100")
  expect downloaded_by(tab, keeps_focus: each(false, true)) == ["820 × 137.4", "820 × 138.2"]
  tab.reload()
  expect tab.value("Trim, mm") == "100"
  pick_from_menu(tab, "Duplicate this tube")
  expect tab.value("Name") == "Down tube copy" and tab.value("Trim, mm") == "100"
}

test "nothing is downloaded if that size leaves a patch off the tube" {
  tab = open_with("0/0 @500..600")
  tab.type("Length, mm", "550")
  tab.fire_event("Download CSV", "click")
  expect tab.downloads() == [] and offers_no_list(tab)
}

test "a size that's typed back after a download is saved as its field is left" {
  tab = open_with("0/90")
  tab.type("Length, mm", "455")
  expect downloaded_by(tab, keeps_focus: true)[0] == "455 × 137.4"
  type_and_leave(tab, "Length, mm", "620")
  tab.reload()
  expect tab.value("Length, mm") == "620"
}

test "a size that was typed for a tube that another tab removes isn't given to the next" {
  (first, second) = (open_with("0/90"), open_tab("/"))
  first.type("Length, mm", "455")
  pick_from_menu(second, "Remove this tube")
  expect downloaded_by(first)[0] == "540 × 106.0" and first.value("Length, mm") == "540"
}

test "a saved taper that doesn't fit has no list, even after a reload" {
  tab = open_on(rules.head_tube, "0")
  expect mark_in(tab) == [] and not offers_no_list(tab)
  type_and_leave(tab, "Length, mm", "100")
  expect mark_in(tab) == ["Out of date. Mend the taper."] and offers_no_list(tab)
  tab.reload()
  expect mark_in(tab) == ["Mend the taper to see this tube."] and offers_no_list(tab)
  expect tab.texts(css(".misfit"))
    == ["The taper is off the tube. It has to end within the tube's length."]

  tab.type("Taper to, mm", "")
  expect mark_in(tab) == ["Leave the field to see this tube."] and tab.count(css(".misfit")) == 0
  tab.press("tab")
  expect mark_in(tab) == []
  expect widths_of(tab, 1) == ["112.3 mm at 0", "112.3 mm at 40", "143.7 mm at 100"]
}

test "a taper that doesn't fit says why and has no list, whichever field caused it" {
  set_time_limit(120s)
  tab = open_on(rules.head_tube, "0")
  for (field, text, reason) in [
    ("Taper to, mm", "89", "is too steep"),
    ("Taper to, mm", "40", "has no length"),
    ("Taper to, mm", "161", "is off the tube"),
    ("Taper from, mm", "121", "has no length"),
    ("End ⌀, mm", "17.999", "is too steep"),
    ("Mandrel ⌀, mm", "27", "is too steep"),
    ("Length, mm", "119", "is off the tube"),
  ] {
    sound = tab.value(field)
    tab.type(field, text)
    expect tab.has_text(css(".misfit"), "The taper {reason}.")
    expect mark_in(tab) == ["Out of date. Mend the taper."] and offers_no_list(tab)

    // It's saved all the same, and the last list isn't offered in its place.
    tab.press("tab")
    expect mark_in(tab) == ["Out of date. Mend the taper."] and offers_no_list(tab)
    type_and_leave(tab, field, sound)
    expect mark_in(tab) == []
  }

  tab.type("End ⌀, mm", "44,000")
  expect mark_in(tab) == ["Out of date. Mend the field “End ⌀, mm”."] and offers_no_list(tab)
}

test "one click downloads the list once the taper is mended, and it's for the mended taper" {
  tab = open_on(rules.head_tube, "0")
  type_and_leave(tab, "Taper to, mm", "89")
  tab.type("Taper to, mm", "90")
  expect downloaded_by(tab, keeps_focus: each(false, true))
    == ["160 × 112.3 at 0 112.3 at 40 143.7 at 90 143.7 at 160"]
}

test "an earlier code's results aren't shown as current while a taper is being mended" {
  set_time_limit(120s)
  tab = open_with("±45")
  tab.type("Taper to, mm", "5")
  type_and_leave(tab, "End ⌀, mm", "44")
  tab.type("Layup code", "45/0/0")
  tab.type("Trim, mm", "20")
  always(
    () => mark_in(tab) != [] or summary_of(tab)[1] == "3",
    () => tab.type("Taper to, mm", "500"),
  )

  pieces = downloaded_by(tab, keeps_focus: each(false, true))
  expect pieces.map(piece => Text(piece[..3])) == ["660", "660", "660"]
  expect pieces[0] == "660 × 137.4 at 0 137.4 at 20 143.7 at 520 143.7 at 660"
  expect mark_in(tab) == [] and summary_of(tab)[0] == "51.5 g" and summary_of(tab)[4] == "0 of 1"
}

test "the code's faults and mistakes are still shown while the taper doesn't fit" {
  tab = open_on(Tube { ..rules.head_tube, taper_to: 89 }, "0")
  tab.type("Layup code", "0/0x3 @0..50")
  expect findings_of(tab) == ["3 plies end together at 50 mm."]
  expect tab.texts(css(".is-marked")).join("") == "@0..50" and offers_no_list(tab)
  tab.type("Layup code", "0/120")
  expect findings_of(tab) == ["Line 1: Angles go from -90 to 90."]
  expect tab.count(css(".misfit")) == 1
}

// Saving the end diameter draws the outline, which moves the list down.
test "one click downloads the list for a taper that has just been typed" {
  tab = open_on(Tube { ..rules.stay, end_diameter: none }, "0")
  tab.resize(1280, 1400)
  tab.type("End ⌀, mm", "16")
  expect downloaded_by(tab) == ["400 × 99.7 at 0 55.7 at 400"]
}

test "on a phone, the mark doesn't cover the fields of a taper that has to be mended" {
  tab = open_on(Tube { ..rules.head_tube, taper_to: 89 }, "0")
  tab.resize(390, 800)
  tab.reload()
  mark = tab.bounding_box(css(".out-of-date"))
  expect mark.y + mark.height <= tab.bounding_box(css(".fields")).y
}

const number_fields: List<Text> = [
  "Length, mm", "Mandrel ⌀, mm", "Overlap, mm", "Trim, mm", "Most ending", "Within, mm",
]

// Any of the fields takes the first texts, and refuses the second.
const sound_sizes: List<Text> = ["12", "30", "47"]
const refused_sizes: List<Text> = ["", "31,750", "7.5555", "9999", "-1", "x"]

// The second can't be read.
const codes: List<Text> = ["0/90", "0/90/", "±45/0 @5..end"]

fn tubes_on(mandrel: tube.Diameter) -> List<Tube> {
  List.filled_by(2, i => Tube { id: i + 1, name: "Tube {i + 1}", code: codes[0], mandrel })
}

// The pieces for what's in the page's fields, or none if one of them has a mistake.
fn pieces_for_fields(tab: BrowserTab) -> List<Text>? {
  (code, texts) = (tab.value("Layup code"), number_fields.map(field => tab.value(field)))
  if code == codes[1] or texts.any(text => refused_sizes.has(text)) { return none }
  shown = Tube {
    ..rules.test_tube,
    length: texts[0].to_int() else panic("it's a sound length"),
    mandrel: Millimeters.read(texts[1]) else panic("it's a sound mandrel"),
    overlap: texts[2].to_int() else panic("it's a sound overlap"),
    trim: texts[3].to_int() else panic("it's a sound trim"),
  }

  rules.report_for(code, tube: shown).cuts
    .map(cut => "{cut.length()} × {cut.greatest() / 10}.{cut.greatest() % 10}")
}

fn take_a_step(tab: BrowserTab, edit dice: random.Rng) {
  field = number_fields[dice.below(number_fields.size)]
  match dice.below(10) {
    0 | 1 => {
      tab.type(field, refused_sizes[dice.below(refused_sizes.size)])
      if dice.below(2) == 0 { tab.press("tab") }
    }
    2 => tab.type("Layup code", codes[dice.below(codes.size)])
    3 => tab.click("Tube {1 + dice.below(2)}")
    4 => store_frame(tab, tubes_on(Millimeters.units(50_000 + dice.below(9000))))
    else => {
      refused = number_fields.first_where(it => refused_sizes.has(tab.value(it)))
      tab.type(refused else field, sound_sizes[dice.below(sound_sizes.size)])
      if dice.below(2) == 0 { tab.press("tab") }
    }
  }
}

test "whatever is typed, opened or saved elsewhere, a list is on offer just for what the fields show" {
  set_time_limit(120s)
  var dice = random.new(each(1..=3)), offered = 0, withheld = 0
  tab = open_tab("/")
  store_frame(tab, tubes_on(42))
  for _ in 0..30 {
    take_a_step(tab, edit dice)
    if pieces_for_fields(tab) is some(pieces) {
      expect mark_in(tab) == []
      match dice.below(4) {
        0 => expect printed_by(tab) == pieces
        1 => expect downloaded_by(tab) == pieces
        else => expect downloaded_by(tab, keeps_focus: true) == pieces
      }

      offered += 1
    } else {
      expect mark_in(tab).size == 1 and offers_no_list(tab)
      withheld += 1
    }
  }

  expect offered >= 5 and withheld >= 5
}

// Each field that shapes the mandrel, with some texts for it. The first ones fit together, and only
// "x" can't be read.
const mandrel_texts: List<(Text, List<Text>)> = [
  ("Length, mm", ["160", "200", "100"]),
  ("Mandrel ⌀, mm", ["34", "44", "20"]),
  ("End ⌀, mm", ["44", "", "30", "x"]),
  ("Taper from, mm", ["40", "", "100", "x"]),
  ("Taper to, mm", ["120", "", "90", "x"]),
]

// One ply's piece on the mandrel that the fields show, worked out by hand. It's none if a
// field can't be read or the taper doesn't fit.
fn piece_for_mandrel(tab: BrowserTab) -> Text? {
  texts = mandrel_texts.map(((field, _)) => tab.value(field))
  if texts.has("x") { return none }
  (length, first) = (try texts[0].to_int(), try texts[1].to_int())
  last = texts[2].to_int() else first
  if last == first { return "{length} × {width_on(F64(first))}" }

  (from, to) = (texts[3].to_int() else 0, texts[4].to_int() else length)
  if from >= to or to > length or (last - first).abs() * 5 > to - from { return none }
  var widths: List<Text> = ["{width_on(F64(first))} at 0"]
  if from > 0 { widths.push("{width_on(F64(first))} at {from}") }
  if to < length { widths.push("{width_on(F64(last))} at {to}") }
  "{length} × {widths.join(" ")} {width_on(F64(last))} at {length}"
}

fn width_on(diameter: F64) -> Text {
  ((math.pi * (diameter + 0.125) * 10.0).ceil() / 10.0 + 5.0).to_fixed(1)
}

fn change_the_mandrel(tab: BrowserTab, edit dice: random.Rng) {
  (field, texts) = mandrel_texts[dice.below(5)]
  match dice.below(8) {
    0 => tab.reload()
    1 => store_frame(tab, [Tube { ..rules.head_tube, taper_to: 60 + dice.below(120), code: "0" }])
    2..=4 => tab.type(field, texts[dice.below(texts.size)])
    else => {
      strayed = mandrel_texts.last_where(((name, sound)) => tab.value(name) != sound[0])
      if strayed is some((name, sound)) { tab.type(name, sound[0]) }
    }
  }

  if dice.below(2) == 0 { tab.press("tab") }
}

test "however the mandrel is changed, a list is on offer just for the one that the fields show" {
  set_time_limit(120s)
  var dice = random.new(each(1..=3)), offered = 0, withheld = 0
  tab = open_on(rules.head_tube, "0")
  for _ in 0..30 {
    change_the_mandrel(tab, edit dice)
    if mark_in(tab) == ["Leave the field to see this tube."] { tab.press("tab") }
    if piece_for_mandrel(tab) is some(piece) {
      expect mark_in(tab) == []
      match dice.below(4) {
        0 => expect printed_by(tab) == [piece]
        1 => expect downloaded_by(tab) == [piece]
        else => expect downloaded_by(tab, keeps_focus: true) == [piece]
      }

      offered += 1
    } else {
      expect mark_in(tab).size == 1 and offers_no_list(tab)
      withheld += 1
    }
  }

  expect offered >= 5 and withheld >= 5
}

// Each code, with its pieces' angles and how many of its zones are balanced.
const layups: List<(Text, Text)> = [
  ("±45", "+45° −45°, 1 of 1"),
  ("45/0/0", "+45° 0° 0°, 0 of 1"),
  ("90/30 @mid..end", "90° +30°, 1 of 2"),
  ("[", "a mistake"),
]

fn layup_shown(tab: BrowserTab) -> Text {
  "{tab.texts(css(".cutting .angle")).join(" ")}, {summary_of(tab)[4]}"
}

test "however a taper is spoiled and mended, unmarked results are for the code that's shown" {
  set_time_limit(120s)
  var dice = random.new(each(1..=3)), unmarked = 0
  tab = open_on(rules.head_tube, "±45")
  for _ in 0..10 {
    (field, sound, spoiled) = [
      ("Taper to, mm", "120", "89"),
      ("Taper from, mm", "40", "121"),
      ("End ⌀, mm", "44", "99"),
      ("Length, mm", "160", "100"),
    ][dice.below(4)]
    tab.type(field, spoiled)
    (code, expected) = layups[dice.below(layups.size)]
    tab.type("Layup code", code)
    always(() => mark_in(tab) != [] or layup_shown(tab) == expected, () => tab.type(field, sound))
    if mark_in(tab) == [] { unmarked += 1 }
  }

  expect unmarked >= 5
}
