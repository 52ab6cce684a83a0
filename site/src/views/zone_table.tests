import test_tabs { BrowserTab, css }
import ../helpers { findings_of, open_on, open_with, store_frame, summary_of }
import ../rules/helpers as rules
import ../rules/tube { Tube }

with test_tabs

// On the 42 mm mandrel, walls of 1 and 0.5 mm have areas of 135.09 and 66.76 mm², and second
// moments of 31,239 and 15,075 mm⁴. Their plies are 140.09 and 138.52 mm wide on average.
const butted = "0x4/0x4 @0..155"

fn row(tab: BrowserTab, name: Str) -> List<Text> {
  cells = tab.texts(css(".zones tbody td"))
  start = cells.find(name) else panic("there's no such zone")
  cells[start..start + 10]
}

test "the table has each zone's figures" {
  tab = open_with(butted)
  expect row(tab, "A").join(" | ")
    == "A | Balanced | 0–155 mm | 8 | 1.000 mm | 33.9 g | 130.0 GPa | 17.56 MN | 4061 N·m² | 281 N·m²"
  expect row(tab, "B").join(" | ")
    == "B | Balanced | 155–620 mm | 4 | 0.500 mm | 50.2 g | 130.0 GPa | 8.68 MN | 1960 N·m² | 136 N·m²"
}

test "the strip has the same figures, under each zone's own stretch of the section" {
  tab = open_with(butted)
  expect tab.texts(css(".zone .figure")) == ["1", "219", "17.6", "0.5", "108", "8.7"]
  (wall, zone) = (tab.bounding_box(css(".wall")), tab.bounding_box("Zone B"))
  expect (zone.x - wall.x - wall.width / 4.0).abs() < 1.0
  expect (zone.width - wall.width * 0.75).abs() < 1.0
}

test "only a zone whose slanted plies pair off is called balanced" {
  tab = open_with("45 @0..450/-45 @0..150/HM -45 @150..300")
  verdicts: List<Text> = ["Balanced", "Unbalanced", "Unbalanced", "Bare"]
  expect tab.texts(css(".zones .status")) == verdicts and tab.texts(css(".zone .word")) == verdicts
}

test "zones can be sorted by a figure" {
  tab = open_with(butted)
  tab.click("Wall")
  expect tab.texts(css(".zones tbody strong")) == ["B", "A"]
}

// Zone B has 108.0 g/m to zone A's 218.5, and 8.68 MN to its 17.56.
test "each bar is its zone's share of the largest" {
  tab = open_with(butted)
  for row in [3, 4] {
    (full, half) = (
      css(".zone:first-of-type > :nth-child({row})"),
      css(".zone:last-of-type > :nth-child({row})"),
    )
    expect tab.attribute(full, "style") == "--share: 1;"
    expect tab.attribute(half, "style") == "--share: 0.494;"
  }
}

// In a narrow zone, the color and the icon are all that say whether it's balanced.
test "only a balanced zone is green and ticked" {
  tab = open_with("45 @0..400/-45 @0..200")
  expect ["success", "warning", "danger"].map(tone => tab.texts(css(".zones .{tone}")).join(" "))
    == ["Balanced", "Unbalanced", "Bare"]

  tick = "path[d='M20 6 9 17l-5-5']"
  expect tab.count(css(".verdict {tick}")) == 1 and tab.count(css(".verdict.balanced {tick}")) == 1
}

fn column(tab: BrowserTab, number: Int) -> List<Text> {
  tab.texts(css(".zones tbody td:nth-child({number})"))
}

test "a tapered zone has its stiffness at each end, and the strip has the lower" {
  tab = open_on(rules.stay, "0x8")
  expect row(tab, "A")[5..].join(" | ")
    == "50.2 g | 130.0 GPa | 12.66 → 6.94 MN | 1522 → 252 N·m² | 105 → 17 N·m²"
  expect tab.texts(css(".zone .figure")).last() == "6.9"
  expect summary_of(tab) == ["50.2 g", "8", "1 mm", "23.8 kN/mm", "1 of 1"]

  // That's less than a straight tube of its mean diameter has.
  store_frame(tab, [Tube { ..rules.stay, mandrel: 23, end_diameter: none, code: "0x8" }])
  expect summary_of(tab)[3] == "24.5 kN/mm"
}

test "each zone is weighed at its own diameters" {
  tab = open_on(rules.stay, "0/90x2 @100..200/TW 0")
  expect column(tab, 6) == ["4.7 g", "7.5 g", "6.7 g"] and summary_of(tab)[0] == "19.0 g"
}

test "a zone whose diameter doesn't change has one figure, and a widening one its start first" {
  tab = open_on(rules.head_tube, "0/90 @0..40/0 @80..end")
  expect column(tab, 3) == ["0–40 mm", "40–80 mm", "80–160 mm"] and summary_of(tab)[0] == "7.1 g"
  expect column(tab, 8) == ["1.88 MN", "1.74 → 2.00 MN", "4.01 → 4.52 MN"]
  expect tab.texts(css(".zone > :nth-child(4)")) == ["1.9", "1.7", "4.0"]
  tab.click("EA")
  expect column(tab, 1) == ["B", "A", "C"]
}

test "a bend starts no zone, and isn't a ply's ending" {
  tab = open_on(rules.head_tube, "0/90x2 @0..40")
  expect findings_of(tab) == ["Every zone is balanced, and no edge is crowded."]
  tab.type("Layup code", "0x4")
  expect summary_of(tab) == ["16.1 g", "4", "0.5 mm", "49.9 kN/mm", "1 of 1"]
}

test "a thick tapered tube's table fits on paper" {
  tab = open_on(rules.head_tube, "[0/±45/90]10/30 @50..100")
  tab.resize(718, 1047)
  tab.set_printing(true)
  last = tab.bounding_box(css(".zones tbody tr:first-child td:last-child"))
  expect last.x + last.width <= 718.0
}
