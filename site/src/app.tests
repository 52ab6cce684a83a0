import test_tabs { css, open_tab, role }
import ./helpers {
  cuts_in, findings_of, open_with, store_text, summary_of, tubes_in, type_and_leave, widths_in,
}

with test_tabs

test "the first tube in README.md comes out as it's shown there" {
  tab = open_tab("/")
  tab.click(role(:button, "New tube"))
  tab.type("Layup code", "[+-45/0]s\nHM 0 @0..120")
  type_and_leave(tab, "Length, mm", "500")
  type_and_leave(tab, "Mandrel ⌀, mm", "30")
  expect tab.value("Overlap, mm") == "5"
  expect summary_of(tab) == ["61.4 g", "7", "0.75–0.85 mm", "8.7 kN/mm", "2 of 2"]
  expect tab.texts(css(".zones tbody td")).chunks(10).map(cells => "{cells[0]} {cells[4]}")
    == ["A 0.850 mm", "B 0.750 mm"]
  expect cuts_in(tab) == [
    "1 | +45° | SM Standard modulus carbon | 0–500 mm | 500 mm | 99.7 mm",
    "2 | −45° | SM Standard modulus carbon | 0–500 mm | 500 mm | 100.5 mm",
    "3 | 0° | SM Standard modulus carbon | 0–500 mm | 500 mm | 101.3 mm",
    "4 | 0° | SM Standard modulus carbon | 0–500 mm | 500 mm | 102.0 mm",
    "5 | −45° | SM Standard modulus carbon | 0–500 mm | 500 mm | 102.8 mm",
    "6 | +45° | SM Standard modulus carbon | 0–500 mm | 500 mm | 103.6 mm",
    "7 | 0° | HM High modulus carbon | 0–120 mm | 120 mm | 104.3 mm",
  ]

  tab.type("Layup code", "[+-45/0]s\nHM 30 @0..120")
  expect findings_of(tab) == ["Zone A (0–120 mm) is unbalanced. Ply 7 (+30° HM) has no partner."]
}

// Four plies of 0.125 mm are wrapped at 42.5 mm on average, so with its overlap each is 138.518 mm
// wide, and together they weigh 66.99 g. The wall's area is 66.759 mm², at 130 GPa over 620 mm.
test "the summary has the figures that were worked out by hand" {
  expect summary_of(open_with("0x4")) == ["67.0 g", "4", "0.5 mm", "14.0 kN/mm", "1 of 1"]
}

test "an empty layup weighs nothing, and isn't called balanced" {
  expect summary_of(open_with("")) == ["0.0 g", "0", "0 mm", "0 kN/mm", "0 of 1"]
}

test "a mistake is underlined and explained, and the last figures stay until it's mended" {
  tab = open_with("0x4")
  tab.type("Layup code", "±45\n0/120")
  expect findings_of(tab) == ["Line 2: Angles go from -90 to 90."]
  expect tab.texts(css(".is-marked")) == ["120"]
  expect tab.is_visible("Out of date. This is the last layup that could be read.")
  expect summary_of(tab)[1] == "4"

  // An out-of-date cutting list mustn't be downloaded.
  expect tab.count(css("[inert] .cutting")) == 1

  tab.type("Layup code", "±45\n0")
  expect tab.count(css(".out-of-date")) == 0 and tab.count(css(".is-marked")) == 0
  expect summary_of(tab)[1] == "3" and tab.count(css("[inert] .cutting")) == 0
}

test "a comma in a number is a mistake, and one before a space separates plies" {
  tab = open_with("0x3 @0..120 step 12,5")
  expect findings_of(tab)
    == ["Line 1: Numbers are whole. Separate plies with /, or with a comma and a space."]
  expect tab.texts(css(".is-marked")) == [","] and tab.count(css("[inert] .cutting")) == 1

  tab.type("Layup code", "0, 45, 90")
  expect tab.texts(css(".cutting .angle")) == ["0°", "+45°", "90°"]
  expect widths_in(tab) == ["137.4 mm", "138.2 mm", "139.0 mm"]
}

test "an o after a pair is an odd mirror, and not a degree sign" {
  tab = open_with("±45o")
  expect tab.texts(css(".cutting .angle")) == ["+45°", "−45°", "+45°"]
  expect widths_in(tab) == ["137.4 mm", "138.2 mm", "139.0 mm"]
  expect findings_of(tab) == ["Zone A (0–620 mm) is unbalanced. Ply 3 (+45° SM) has no partner."]
}

test "the code is saved as it's typed, even if it has a mistake" {
  tab = open_with("[0/90")
  tab.reload()
  expect tab.value("Layup code") == "[0/90"
  expect tab.is_visible("Mend the code to see this tube.")
}

test "what the editor's own keys type is saved too" {
  tab = open_with("  0")
  tab.press_in("Layup code", "enter")
  tab.reload()
  expect tab.value("Layup code") == "  0\n  "
}

test "two tabs keep the same code" {
  (first, second) = (open_with("0x4"), open_tab("/"))
  second.type("Layup code", "±45")
  expect first.value("Layup code") == "±45" and summary_of(first)[1] == "2"
}

test "a saved frame that has no tubes is set aside" {
  tab = open_tab("/")
  store_text(tab, `{"tubes":[],"materials":[]}`)
  tab.reload()
  expect summary_of(tab)[1] == "20"
  expect tab.is_visible("Your saved frame couldn't be read, so these are the samples.")
}

test "a saved frame that can't be read gives way to the samples, and the next change keeps its text" {
  tab = open_tab("/")
  store_text(tab, "oops")
  tab.reload()
  expect tubes_in(tab) == ["Down tube", "Top tube", "Chainstay"]
  expect tab.stored(:local, "frame") == "oops"
  tab.type("Layup code", "0")
  expect tab.stored(:local, "frame.unread") == "oops"
}

test "the page fits a phone, with the whole cutting list in sight" {
  tab = open_tab("/")
  tab.resize(390, 800)
  tab.click("Ply 11")
  expect not tab.overflows_horizontally(css("html"))
  width = tab.bounding_box(css(".cutting tbody tr:first-child td:last-child"))
  expect width.x + width.width <= 390.0
}

test "nothing that's clicked or typed at random makes it panic" {
  set_time_limit(120s)
  open_tab("/").run_random_steps(120)
}

test "a printout names its tube, and has the whole cutting list" {
  tab = open_with("[0/90]s")
  on_screen = cuts_in(tab)
  tab.set_printing(true)
  expect tab.texts(css(".printed-heading > *")) == ["Down tube, 620 mm", "[0/90]s"]
  expect cuts_in(tab) == on_screen and on_screen.size == 4
}

test "an out-of-date cutting list is never printed" {
  tab = open_with("[0/90]s")
  tab.type("Layup code", "[0/90]s/")
  expect cuts_in(tab).size == 4
  tab.set_printing(true)
  expect cuts_in(tab) == []
}
