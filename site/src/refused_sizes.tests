// While a size can't be read, the results are marked and no list is on offer.
import test_tabs { css }
import ./helpers {
  downloaded_by, mark_in, offers_no_list, open_with, pick_from_menu, printed_by, type_and_leave,
  widths_in,
}

with test_tabs

test "a refused mandrel withholds the list, and one click downloads it once that's mended" {
  tab = open_with("0/90")
  tab.type("Mandrel ⌀, mm", "31,750")
  expect mark_in(tab) == ["Out of date. Mend the field “Mandrel ⌀, mm”."]
  expect offers_no_list(tab)

  tab.type("Mandrel ⌀, mm", "31,75")
  expect mark_in(tab) == []
  expect downloaded_by(tab) == ["620 × 105.2", "620 × 106.0"]
}

test "the results are out of date until every refused field is mended" {
  tab = open_with("0/90")
  tab.type("Length, mm", "455.5")
  tab.type("Overlap, mm", "7.5")
  expect mark_in(tab) == ["Out of date. Mend the field “Length, mm”."]
  tab.type("Length, mm", "455")
  expect mark_in(tab) == ["Out of date. Mend the field “Overlap, mm”."] and offers_no_list(tab)

  type_and_leave(tab, "Overlap, mm", "7")
  expect mark_in(tab) == [] and printed_by(tab) == ["455 × 139.4", "455 × 140.2"]
}

test "they're still out of date if the field is mended and the code isn't" {
  tab = open_with("0/90/")
  tab.type("Within, mm", "")
  expect mark_in(tab) == ["Out of date. Mend the field “Within, mm”."]
  tab.type("Within, mm", "5")
  expect mark_in(tab) == ["Out of date. This is the last layup that could be read."]
  expect offers_no_list(tab)
}

test "opening another tube drops a refused size, and its mark" {
  tab = open_with("0/90")
  tab.type("Mandrel ⌀, mm", "31,750")
  tab.click("Top tube")
  expect mark_in(tab) == [] and widths_in(tab).size == 13
  tab.click("Down tube")
  expect tab.value("Mandrel ⌀, mm") == "42" and mark_in(tab) == []
  expect downloaded_by(tab) == ["620 × 137.4", "620 × 138.2"]
}

test "a refused trim withholds the list, and one that's being typed is downloaded and kept" {
  set_time_limit(120s)
  tab = open_with("0/90")
  expect tab.value("Trim, mm") == "0"
  for (text, reason) in [
    ("101", "Enter a whole number from 0 to 100."),
    ("-1", "Enter a whole number from 0 to 100."),
    ("2.5", "Enter a whole number."),
    ("", "Fill this in."),
  ] {
    tab.type("Trim, mm", text)
    expect tab.texts(css(".field small")) == [reason]
    expect mark_in(tab) == ["Out of date. Mend the field “Trim, mm”."] and offers_no_list(tab)
  }

  tab.type("Trim, mm", "100")
  expect downloaded_by(tab, keeps_focus: each(false, true)) == ["820 × 137.4", "820 × 138.2"]
  tab.reload()
  expect tab.value("Trim, mm") == "100"
  pick_from_menu(tab, "Duplicate this tube")
  expect tab.value("Name") == "Down tube copy" and tab.value("Trim, mm") == "100"
}

test "a length with a comma is told to leave it out, and the results come back once it's mended" {
  tab = open_with("0")
  tab.type("Length, mm", "1,200")
  expect tab.texts(css(".field small")) == ["Enter a whole number. Leave out the comma."]
  expect mark_in(tab) == ["Out of date. Mend the field “Length, mm”."]
  tab.type("Length, mm", "620")
  expect mark_in(tab) == [] and printed_by(tab) == ["620 × 137.4"]
}
