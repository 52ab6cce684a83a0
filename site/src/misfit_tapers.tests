// What the page shows while a taper doesn't fit, and as it's mended.
import random
import test_tabs { BrowserTab, css }
import ./helpers {
  downloaded_by, findings_of, mark_in, offers_no_list, open_on, open_with, summary_of,
  type_and_leave, widths_of,
}
import ./rules/helpers as rules
import ./rules/tube { Tube }

with test_tabs

test "a saved taper that doesn't fit has no list, even after a reload" {
  tab = open_on(rules.head_tube, "0")
  expect mark_in(tab) == [] and not offers_no_list(tab)
  type_and_leave(tab, "Length, mm", "100")
  expect mark_in(tab) == ["Out of date. Mend the taper."] and offers_no_list(tab)
  tab.reload()
  expect mark_in(tab) == ["Mend the taper to see this tube."] and offers_no_list(tab)
  expect tab.texts(css(".misfit"))
    == ["The taper is off the tube. It has to end within the tube's length."]

  tab.type("Taper to, mm", "")
  expect mark_in(tab) == ["Leave the field to see this tube."] and tab.count(css(".misfit")) == 0
  tab.press("tab")
  expect mark_in(tab) == []
  expect widths_of(tab, 1) == ["112.3 mm at 0", "112.3 mm at 40", "143.7 mm at 100"]
}

test "a taper that doesn't fit says why and has no list, whichever field caused it" {
  set_time_limit(120s)
  tab = open_on(rules.head_tube, "0")
  for (field, text, reason) in [
    ("Taper to, mm", "89", "is too steep"),
    ("Taper to, mm", "40", "has no length"),
    ("Taper to, mm", "161", "is off the tube"),
    ("Taper from, mm", "121", "has no length"),
    ("End ⌀, mm", "17.999", "is too steep"),
    ("Mandrel ⌀, mm", "27", "is too steep"),
    ("Length, mm", "119", "is off the tube"),
  ] {
    sound = tab.value(field)
    tab.type(field, text)
    expect tab.has_text(css(".misfit"), "The taper {reason}.")
    expect mark_in(tab) == ["Out of date. Mend the taper."] and offers_no_list(tab)

    // It's saved all the same, and the last list isn't offered in its place.
    tab.press("tab")
    expect mark_in(tab) == ["Out of date. Mend the taper."] and offers_no_list(tab)
    type_and_leave(tab, field, sound)
    expect mark_in(tab) == []
  }

  tab.type("End ⌀, mm", "44,000")
  expect mark_in(tab) == ["Out of date. Mend the field “End ⌀, mm”."] and offers_no_list(tab)
}

test "one click downloads the list once the taper is mended, and it's for the mended taper" {
  tab = open_on(rules.head_tube, "0")
  type_and_leave(tab, "Taper to, mm", "89")
  tab.type("Taper to, mm", "90")
  expect downloaded_by(tab, keeps_focus: each(false, true))
    == ["160 × 112.3 at 0 112.3 at 40 143.7 at 90 143.7 at 160"]
}

test "an earlier code's results aren't shown as current while a taper is being mended" {
  set_time_limit(120s)
  tab = open_with("±45")
  tab.type("Taper to, mm", "5")
  type_and_leave(tab, "End ⌀, mm", "44")
  tab.type("Layup code", "45/0/0")
  tab.type("Trim, mm", "20")
  always(
    () => mark_in(tab) != [] or summary_of(tab)[1] == "3",
    () => tab.type("Taper to, mm", "500"),
  )

  pieces = downloaded_by(tab, keeps_focus: each(false, true))
  expect pieces.map(piece => Text(piece[..3])) == ["660", "660", "660"]
  expect pieces[0] == "660 × 137.4 at 0 137.4 at 20 143.7 at 520 143.7 at 660"
  expect mark_in(tab) == [] and summary_of(tab)[0] == "51.5 g" and summary_of(tab)[4] == "0 of 1"
}

test "the code's faults and mistakes are still shown while the taper doesn't fit" {
  tab = open_on(Tube { ..rules.head_tube, taper_to: 89 }, "0")
  tab.type("Layup code", "0/0x3 @0..50")
  expect findings_of(tab) == ["3 plies end together at 50 mm."]
  expect tab.texts(css(".is-marked")).join("") == "@0..50" and offers_no_list(tab)
  tab.type("Layup code", "0/120")
  expect findings_of(tab) == ["Line 1: Angles go from -90 to 90."]
  expect tab.count(css(".misfit")) == 1
}

// Each code, with its pieces' angles and how many of its zones are balanced.
const layups: List<(Text, Text)> = [
  ("±45", "+45° −45°, 1 of 1"),
  ("45/0/0", "+45° 0° 0°, 0 of 1"),
  ("90/30 @mid..end", "90° +30°, 1 of 2"),
  ("[", "a mistake"),
]

fn layup_shown(tab: BrowserTab) -> Text {
  "{tab.texts(css(".cutting .angle")).join(" ")}, {summary_of(tab)[4]}"
}

test "however a taper is spoiled and mended, unmarked results are for the code that's shown" {
  set_time_limit(120s)
  var dice = random.new(each(1..=3)), unmarked = 0
  tab = open_on(rules.head_tube, "±45")
  for _ in 0..10 {
    (field, sound, spoiled) = [
      ("Taper to, mm", "120", "89"),
      ("Taper from, mm", "40", "121"),
      ("End ⌀, mm", "44", "99"),
      ("Length, mm", "160", "100"),
    ][dice.below(4)]
    tab.type(field, spoiled)
    (code, expected) = layups[dice.below(layups.size)]
    tab.type("Layup code", code)
    always(() => mark_in(tab) != [] or layup_shown(tab) == expected, () => tab.type(field, sound))
    if mark_in(tab) == [] { unmarked += 1 }
  }

  expect unmarked >= 5
}
