import test_tabs { BrowserTab, css, role }
import ../helpers {
  comma_advice, cuts_in, findings_of, open_on, open_with, pick_from_menu, summary_of,
  type_and_enter, type_and_leave, widths_in, widths_of,
}
import ../rules/helpers as rules

with test_tabs

// One wrap at 31.875 mm is 100.14 mm.
test "the tube's size goes into the cutting list, and is kept" {
  tab = open_with("0 @end-100..end")
  type_and_enter(tab, "Length, mm", "450")
  type_and_enter(tab, "Mandrel ⌀, mm", "31,75")
  type_and_enter(tab, "Overlap, mm", "12")
  tab.reload()
  expect cuts_in(tab) == ["1 | 0° | SM Standard modulus carbon | 350–450 mm | 100 mm | 112.2 mm"]
}

test "a size that can't be used is refused, with the reason" {
  tab = open_with("0x4")
  type_and_leave(tab, "Length, mm", "5")
  expect tab.texts(css(".field small")) == ["Enter a whole number from 10 to 3000."]
  expect summary_of(tab)[0] == "67.0 g"

  // The other fields still work, and this one can be put back as it was.
  type_and_enter(tab, "Overlap, mm", "0")
  expect summary_of(tab)[0] == "64.6 g" and tab.value("Length, mm") == "5"
  type_and_enter(tab, "Length, mm", "620")
  expect tab.count(css(".field small")) == 0
}

test "a mandrel whose comma could mark thousands is told so" {
  tab = open_with("0/90")
  type_and_enter(tab, "Mandrel ⌀, mm", "31,750")
  expect tab.texts(css(".field small")) == [comma_advice]
  type_and_enter(tab, "Mandrel ⌀, mm", "31.7501")
  expect tab.texts(css(".field small")) == ["Enter a number, with up to 3 decimals."]
  type_and_enter(tab, "Mandrel ⌀, mm", each("31.750", "31,75"))
  expect tab.count(css(".field small")) == 0 and widths_in(tab) == ["105.2 mm", "106.0 mm"]
}

test "shortening the tube past a patch is reported" {
  tab = open_with("0/0 @500..600")
  type_and_enter(tab, "Length, mm", "550")
  expect findings_of(tab) == ["Line 1: That's off the tube, which runs from 0 to 550 mm."]
}

test "the shop's rule decides what's crowded" {
  tab = open_with("0/0x3 @0..120 step 10")
  expect tab.count(css(".underline")) == 0
  type_and_enter(tab, "Within, mm", "20")
  expect findings_of(tab) == ["3 plies end together at 100–120 mm."]
  type_and_enter(tab, "Most ending", "3")
  expect tab.is_visible("A place is underlined if more than 3 plies end within 20 mm.")
  expect tab.count(css(".underline")) == 0
}

test "the largest settings are saved whole, and a copy of the tube has them too" {
  tab = open_with("0")
  largest: List<(Text, Text)> = [
    ("Length, mm", "3000"),
    ("Mandrel ⌀, mm", "299.999"),
    ("End ⌀, mm", "299.998"),
    ("Taper from, mm", "2999"),
    ("Taper to, mm", "3000"),
    ("Overlap, mm", "100"),
    ("Trim, mm", "100"),
    ("Most ending", "50"),
    ("Within, mm", "99"),
  ]
  for (field, text) in largest { type_and_enter(tab, field, text) }
  pick_from_menu(tab, "Duplicate this tube")
  tab.reload()
  expect tab.value("Name") == "Down tube copy"
  for (field, text) in largest { expect tab.value(field) == text }
}

test "a click that leaves a refused size still lands" {
  tab = open_with("0")
  tab.type("Length, mm", "5")
  tab.click("Edit SM")
  expect tab.value("Code") == "SM"
}

test "no setting's message moves the page as its field is left, by coming or by going" {
  set_time_limit(120s)
  tab = open_with("0")
  for field in Setting.all.map(setting => Text(setting.label)) {
    texts: List<Text> = ["9999", "x", tab.value(field)]
    for text in texts {
      tab.type(field, text)
      height = tab.bounding_box(css(".fields")).height
      tab.press("tab")
      expect tab.bounding_box(css(".fields")).height == height
    }
  }
}

test "a taper is entered in three fields, and is kept" {
  tab = open_with("0")
  for (field, text) in [("Length, mm", "160"), ("Mandrel ⌀, mm", "34"), ("End ⌀, mm", "44,0")] {
    type_and_enter(tab, field, text)
  }

  expect widths_of(tab, 1) == ["112.3 mm at 0", "143.7 mm at 160"]
  type_and_enter(tab, "Taper from, mm", "40")
  type_and_enter(tab, "Taper to, mm", "90")
  tab.reload()
  expect widths_of(tab, 1)
    == ["112.3 mm at 0", "112.3 mm at 40", "143.7 mm at 90", "143.7 mm at 160"]

  type_and_enter(tab, "End ⌀, mm", " ")
  tab.reload()
  expect cuts_in(tab) == ["1 | 0° | SM Standard modulus carbon | 0–160 mm | 160 mm | 112.3 mm"]
  expect tab.value("End ⌀, mm") == "" and tab.value("Taper to, mm") == "90"
}

test "the taper's fields refuse what can't be read, and don't save it" {
  set_time_limit(120s)
  tab = open_on(rules.head_tube, "0")
  for (field, text, reason) in [
    ("End ⌀, mm", "44,000", comma_advice),
    ("End ⌀, mm", "1.999", "Enter 2 to 300 mm."),
    ("Taper from, mm", "40.5", "Enter a whole number."),
    ("Taper from, mm", "-1", "Enter a whole number from 0 to 3000."),
    ("Taper to, mm", "3001", "Enter a whole number from 0 to 3000."),
  ] {
    saved_text = tab.value(field)
    type_and_enter(tab, field, text)
    expect tab.texts(css(".fields [role=alert]")) == [reason]
    tab.reload()
    expect tab.value(field) == saved_text
  }
}

test "a taper that doesn't fit moves nothing as its field is left, by coming or by going" {
  tab = open_on(rules.head_tube, "0/0x3 @0..50")
  for (text, messages) in [("89", 1), ("90", 0)] {
    tab.type("Taper to, mm", text)
    expect tab.count(css(".misfit")) == messages
    places = tab.bounding_boxes(css(".field, .materials"))
    tab.press("tab")
    expect tab.bounding_boxes(css(".field, .materials")) == places
  }
}

test "a trim is kept for its own tube, and a new tube starts with it" {
  tab = open_with("0")
  type_and_enter(tab, "Trim, mm", "20")
  tab.reload()
  expect cuts_in(tab) == ["1 | 0° | SM Standard modulus carbon | −20 to 640 mm | 660 mm | 137.4 mm"]
  tab.click(role(:button, "New tube"))
  expect tab.value("Trim, mm") == "20"
  for sample in ["Top tube", "Chainstay"] {
    tab.click(sample)
    expect tab.value("Trim, mm") == "0"
  }
}
