import test_tabs { BrowserTab, css }
import ../helpers { cuts_in, findings_of, open_with, pick_from_menu, summary_of }

with test_tabs

fn enter(tab: BrowserTab, field: Str, text: Str) {
  tab.type(field, text)
  tab.press("enter")
}

// One wrap at 31.875 mm is 100.14 mm.
test "the tube's size goes into the cutting list, and is kept" {
  tab = open_with("0 @end-100..end")
  enter(tab, "Length, mm", "450")
  enter(tab, "Mandrel ⌀, mm", "31,75")
  enter(tab, "Overlap, mm", "12")
  tab.reload()
  expect cuts_in(tab) == ["1 | 0° | SM Standard modulus carbon | 350–450 mm | 100 mm | 112.2 mm"]
}

test "a size that can't be used is refused, with the reason" {
  tab = open_with("0x4")
  tab.type("Length, mm", "5")
  tab.press("tab")
  expect tab.texts(css(".field small")) == ["Enter a whole number from 10 to 3000."]
  expect summary_of(tab)[0] == "67.0 g"

  // The other fields still work, and this one can be put back as it was.
  enter(tab, "Overlap, mm", "0")
  expect summary_of(tab)[0] == "64.6 g" and tab.value("Length, mm") == "5"
  enter(tab, "Length, mm", "620")
  expect tab.count(css(".field small")) == 0
}

test "shortening the tube past a patch is reported" {
  tab = open_with("0/0 @500..600")
  enter(tab, "Length, mm", "550")
  expect findings_of(tab) == ["Line 1: That's off the tube, which runs from 0 to 550 mm."]
}

test "the shop's rule decides what's crowded" {
  tab = open_with("0/0x3 @0..120 step 10")
  expect tab.count(css(".underline")) == 0
  enter(tab, "Within, mm", "20")
  expect findings_of(tab) == ["3 plies end together at 100–120 mm."]
  enter(tab, "Most ending", "3")
  expect tab.is_visible("A place is underlined if more than 3 plies end within 20 mm.")
  expect tab.count(css(".underline")) == 0
}

test "the largest settings are saved whole, and a copy of the tube has them too" {
  tab = open_with("0")
  largest: List<(Text, Text)> = [
    ("Length, mm", "3000"),
    ("Mandrel ⌀, mm", "299.999"),
    ("Overlap, mm", "100"),
    ("Most ending", "50"),
    ("Within, mm", "99"),
  ]
  for (field, text) in largest { enter(tab, field, text) }
  pick_from_menu(tab, "Duplicate this tube")
  tab.reload()
  expect tab.value("Name") == "Down tube copy"
  for (field, text) in largest { expect tab.value(field) == text }
}

test "a click that leaves a refused size still lands" {
  tab = open_with("0")
  tab.type("Length, mm", "5")
  tab.click("Edit SM")
  expect tab.value("Code") == "SM"
}

test "no setting's message moves the page as its field is left, by coming or by going" {
  set_time_limit(120s)
  tab = open_with("0")
  for field in ["Length, mm", "Mandrel ⌀, mm", "Overlap, mm", "Most ending", "Within, mm"] {
    texts: List<Text> = ["9999", "x", tab.value(field)]
    for text in texts {
      tab.type(field, text)
      height = tab.bounding_box(css(".fields")).height
      tab.press("tab")
      expect tab.bounding_box(css(".fields")).height == height
    }
  }
}
