import csv
import test_tabs { BoundingBox, css }
import ../helpers { cuts_in, found_in, open_with, picked_in }

with test_tabs

// On the 42 mm mandrel, these are wrapped at 42.125, 42.35, 42.55 and 42.775 mm.
const mirrored = "[45/HM -30 @20..120]s"

test "every ply is listed once, in order, and the widths grow" {
  tab = open_with(mirrored)
  expect cuts_in(tab) == [
    "1 | +45° | SM Standard modulus carbon | 0–620 mm | 620 mm | 137.4 mm",
    "2 | −30° | HM High modulus carbon | 20–120 mm | 100 mm | 138.1 mm",
    "3 | −30° | HM High modulus carbon | 20–120 mm | 100 mm | 138.7 mm",
    "4 | +45° | SM Standard modulus carbon | 0–620 mm | 620 mm | 139.4 mm",
  ]
  expect tab.texts(css(".usage li")) == ["SM 2 pieces, 0.172 m²", "HM 2 pieces, 0.028 m²"]
}

test "the download has the same pieces" {
  tab = open_with(mirrored)
  tab.click("Download CSV")
  [file] = tab.downloads() else panic("there should be one download")
  expect file.name == "Down tube cutting list.csv"
  expect csv.rows(file.text(), ',').map(cells => cells.join(",")) == [
    "Ply,Material,Angle,From mm,To mm,Length mm,Width mm",
    "1,SM,45,0,620,620,137.4",
    "2,HM,-30,20,120,100,138.1",
    "3,HM,-30,20,120,100,138.7",
    "4,SM,45,0,620,620,139.4",
  ]
}

test "a row finds its ply and its code, however the list is sorted" {
  tab = open_with(mirrored)
  tab.click("Material")
  expect cuts_in(tab).map(row => Text(row[..1])) == ["2", "3", "1", "4"]
  tab.click(css(".cutting tbody tr:first-child button"))
  expect picked_in(tab) == "ply-2" and found_in(tab) == ["-30", "@20..120"]
}

test "the largest layup is listed whole, with every one of its zones" {
  set_time_limit(120s)
  tab = open_with("[±45]100 @1..619 step 1")
  expect tab.texts(css(".cutting tbody button")) == List.filled_by(200, i => "{i + 1}")
  expect tab.count(css(".zones tbody tr")) == 401
}

fn is_inside(inner: BoundingBox, outer: BoundingBox) -> Bool {
  outer.x <= inner.x
    and inner.x + inner.width <= outer.x + outer.width
    and outer.y <= inner.y
    and inner.y + inner.height <= outer.y + outer.height
}

// A row that's clipped still has its text, so this looks at where the rows are.
test "a printout of the largest layup has every row, inside every box that's round the list" {
  set_time_limit(120s)
  tab = open_with("[0/90]50s")

  // This is an A4 sheet, less its margins.
  tab.resize(718, 1047)
  tab.set_printing(true)
  expect tab.texts(css(".cutting tbody button")) == List.filled_by(200, i => "{i + 1}")
  expect cuts_in(tab).last()
    == "200 | 0° | SM Standard modulus carbon | 0–620 mm | 620 mm | 293.7 mm"

  rows = tab.bounding_boxes(css(".cutting tbody tr"))
  for box in tab.bounding_boxes(css(":has(.cutting), .cutting, .cutting :has(tr td)")) {
    expect rows.count(row => is_inside(row, box)) == 200
  }
}

test "an empty list says so" {
  expect open_with("").is_visible("There's nothing to cut yet.")
}

// CSS turns things clockwise, and a positive ply rises to the right.
test "a row's dial turns to its ply's angle" {
  expect open_with("30").attribute(css(".dial"), "style") == "rotate: -30deg;"
}

test "every direction is listed and downloaded as it's written" {
  tab = open_with("0/90/-90/89/-89/1")
  expect tab.texts(css(".cutting .angle")) == ["0°", "90°", "90°", "+89°", "−89°", "+1°"]
  tab.click("Download CSV")
  sheet = csv.rows(tab.downloads()[0].text(), ',')
  expect sheet.map(cells => cells[2]) == ["Angle", "0", "90", "90", "89", "-89", "1"]
}
