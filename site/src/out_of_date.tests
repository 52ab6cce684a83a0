// A cutting list that's printed or downloaded is for the code and the sizes that the page shows.
import csv
import test_tabs { BrowserTab, css, wait }
import ./helpers { open_with, widths_in }

with test_tabs

fn mark_in(tab: BrowserTab) -> List<Text> { tab.texts(css(".out-of-date")) }

// Each piece's length and width, as in "620 × 137.4".
fn printed_by(tab: BrowserTab) -> List<Text> {
  tab.set_printing(true)
  cells = tab.texts(css(".cutting tbody td"))
  tab.set_printing(false)
  cells.chunks(6).map(row => "{row[4]} × {row[5]}".replace(" mm", ""))
}

fn downloaded_by(tab: BrowserTab) -> List<Text> {
  tab.click("Download CSV")
  file = tab.downloads().last() else panic("nothing was downloaded")
  csv.rows(file.text(), ',')[1..].map(row => "{row[5]} × {row[6]}")
}

fn offers_no_list(tab: BrowserTab) -> Bool {
  tab.count(css(".cutting")) == tab.count(css("[inert] .cutting")) and printed_by(tab) == []
}

test "a refused mandrel withholds the list, and one click downloads it once that's mended" {
  tab = open_with("0/90")
  tab.type("Mandrel ⌀, mm", "31,750")
  expect mark_in(tab) == ["Out of date. Mend the field “Mandrel ⌀, mm”."]
  expect offers_no_list(tab)

  tab.type("Mandrel ⌀, mm", "31,75")
  expect mark_in(tab) == []
  expect downloaded_by(tab) == ["620 × 105.2", "620 × 106.0"] and tab.downloads().size == 1
}

test "the results are out of date until every refused field is mended" {
  tab = open_with("0/90")
  tab.type("Length, mm", "455.5")
  tab.type("Overlap, mm", "7.5")
  expect mark_in(tab) == ["Out of date. Mend the field “Length, mm”."]
  tab.type("Length, mm", "455")
  expect mark_in(tab) == ["Out of date. Mend the field “Overlap, mm”."] and offers_no_list(tab)

  tab.type("Overlap, mm", "7")
  tab.press("tab")
  expect mark_in(tab) == [] and printed_by(tab) == ["455 × 139.4", "455 × 140.2"]
}

test "they're still out of date if the field is mended and the code isn't" {
  tab = open_with("0/90/")
  tab.type("Within, mm", "")
  expect mark_in(tab) == ["Out of date. Mend the field “Within, mm”."]
  tab.type("Within, mm", "5")
  expect mark_in(tab) == ["Out of date. This is the last layup that could be read."]
  expect offers_no_list(tab)
}

test "opening another tube drops a refused size, and its mark" {
  tab = open_with("0/90")
  tab.type("Mandrel ⌀, mm", "31,750")
  tab.click("Top tube")
  expect mark_in(tab) == [] and widths_in(tab).size == 13
  tab.click("Down tube")
  expect tab.value("Mandrel ⌀, mm") == "42" and mark_in(tab) == []
  expect downloaded_by(tab) == ["620 × 137.4", "620 × 138.2"]
}

test "the mark moves nothing as it comes and goes, in two columns or in one" {
  tab = open_with("0/90")
  tab.resize(each(1280, 390), 800)
  tab.focus("Mandrel ⌀, mm")
  parts = css(".results > *, .cutting button, .layup, .tube-name")
  places = tab.bounding_boxes(parts)
  tab.type("Mandrel ⌀, mm", "31,750")
  wait(1s)
  expect mark_in(tab).size == 1 and tab.bounding_boxes(parts) == places
  tab.type("Mandrel ⌀, mm", "31,75")
  expect mark_in(tab) == [] and tab.bounding_boxes(parts) == places
}
