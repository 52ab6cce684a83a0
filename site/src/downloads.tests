// A download is for the sizes that the fields show, whether or not they've been left.
import test_tabs { open_tab }
import ./helpers {
  downloaded_by, offers_no_list, open_on, open_with, pick_from_menu, type_and_leave,
}
import ./rules/helpers as rules
import ./rules/tube { Tube }

with test_tabs

// On some phones, a tap on a button leaves the focus where it was. test/paper.py does this for
// Print.
test "a size is in the download, though its field hasn't been left" {
  tab = open_with("0/90")
  tab.type("Mandrel ⌀, mm", "31,75")
  expect downloaded_by(tab, keeps_focus: true) == ["620 × 105.2", "620 × 106.0"]
}

test "nothing is downloaded if that size leaves a patch off the tube" {
  tab = open_with("0/0 @500..600")
  tab.type("Length, mm", "550")
  tab.fire_event("Download CSV", "click")
  expect tab.downloads() == [] and offers_no_list(tab)
}

test "a size that's typed back after a download is saved as its field is left" {
  tab = open_with("0/90")
  tab.type("Length, mm", "455")
  expect downloaded_by(tab, keeps_focus: true)[0] == "455 × 137.4"
  type_and_leave(tab, "Length, mm", "620")
  tab.reload()
  expect tab.value("Length, mm") == "620"
}

test "a size that was typed for a tube that another tab removes isn't given to the next" {
  (first, second) = (open_with("0/90"), open_tab("/"))
  first.type("Length, mm", "455")
  pick_from_menu(second, "Remove this tube")
  expect downloaded_by(first)[0] == "540 × 106.0" and first.value("Length, mm") == "540"
}

// Saving the end diameter draws the outline, which moves the list down.
test "one click downloads the list for a taper that has just been typed" {
  tab = open_on(Tube { ..rules.stay, end_diameter: none }, "0")
  tab.resize(1280, 1400)
  tab.type("End ⌀, mm", "16")
  expect downloaded_by(tab) == ["400 × 99.7 at 0 55.7 at 400"]
}

test "a tube whose name is blank downloads its list as an unnamed one's" {
  tab = open_with("0")
  tab.type("Name", each("", " "))
  tab.click("Download CSV")
  expect tab.downloads().map(file => file.name) == ["Unnamed tube cutting list.csv"]
}
