import csv
import test_tabs { BrowserTab, css, open_tab }
import ../helpers {
  cuts_in, findings_of, found_in, is_inside, open_on, open_with, picked_in, store_frame,
  type_and_leave, widths_in, widths_of,
}
import ../rules/helpers as rules
import ../rules/material { Material }
import ../rules/tube { Tube }

with test_tabs

// On the 42 mm mandrel, these are wrapped at 42.125, 42.35, 42.55 and 42.775 mm.
const mirrored = "[45/HM -30 @20..120]s"

test "every ply is listed once, in order, and the widths grow" {
  tab = open_with(mirrored)
  expect cuts_in(tab) == [
    "1 | +45° | SM Standard modulus carbon | 0–620 mm | 620 mm | 137.4 mm",
    "2 | −30° | HM High modulus carbon | 20–120 mm | 100 mm | 138.1 mm",
    "3 | −30° | HM High modulus carbon | 20–120 mm | 100 mm | 138.7 mm",
    "4 | +45° | SM Standard modulus carbon | 0–620 mm | 620 mm | 139.4 mm",
  ]
  expect tab.texts(css(".usage li")) == ["SM 2 pieces, 0.172 m²", "HM 2 pieces, 0.028 m²"]
}

test "the download has the same pieces" {
  tab = open_with(mirrored)
  tab.click("Download CSV")
  [file] = tab.downloads() else panic("there should be one download")
  expect file.name == "Down tube cutting list.csv"
  expect csv.rows(file.text(), ',').map(cells => cells.join(",")) == [
    "Ply,Material,Angle,From mm,To mm,Length mm,Width mm",
    "1,SM,45,0,620,620,137.4",
    "2,HM,-30,20,120,100,138.1",
    "3,HM,-30,20,120,100,138.7",
    "4,SM,45,0,620,620,139.4",
  ]
}

test "a row finds its ply and its code, however the list is sorted" {
  tab = open_with(mirrored)
  tab.click("Material")
  expect cuts_in(tab).map(row => Text(row[..1])) == ["2", "3", "1", "4"]
  tab.click(css(".cutting tbody tr:first-child button"))
  expect picked_in(tab) == "ply-2" and found_in(tab) == ["-30", "@20..120"]
}

test "the largest layup is listed whole, with every one of its zones" {
  set_time_limit(120s)
  tab = open_with("[±45]100 @1..619 step 1")
  expect tab.texts(css(".cutting tbody button")) == List.filled_by(200, i => "{i + 1}")
  expect tab.count(css(".zones tbody tr")) == 401
}

const a4_less_margins = (718, 1047)

// The boxes that are round the list's rows: its own, and then the page's as well.
const own_boxes = ".cutting, .cutting :has(tr td)"
const all_boxes = "{own_boxes}, :has(.cutting)"

// A row that's clipped still has its text, so this looks at where the rows are.
test "a printout of the largest layup has every row, inside every box that's round the list" {
  set_time_limit(120s)
  tab = open_with("[0/90]50s")
  tab.resize(a4_less_margins.0, a4_less_margins.1)
  tab.set_printing(true)
  expect tab.texts(css(".cutting tbody button")) == List.filled_by(200, i => "{i + 1}")
  expect cuts_in(tab).last()
    == "200 | 0° | SM Standard modulus carbon | 0–620 mm | 620 mm | 293.7 mm"

  rows = tab.bounding_boxes(css(".cutting tbody tr"))
  for box in tab.bounding_boxes(css(all_boxes)) {
    expect rows.count(row => is_inside(row, box)) == 200
  }
}

test "an empty list says so" {
  expect open_with("").is_visible("There's nothing to cut yet.")
}

// CSS turns things clockwise, and a positive ply rises to the right.
test "a row's dial turns to its ply's angle" {
  expect open_with("30").attribute(css(".dial"), "style") == "rotate: -30deg;"
}

test "every direction is listed and downloaded as it's written" {
  tab = open_with("0/90/-90/89/-89/1")
  expect tab.texts(css(".cutting .angle")) == ["0°", "90°", "90°", "+89°", "−89°", "+1°"]
  tab.click("Download CSV")
  sheet = csv.rows(tab.downloads()[0].text(), ',')
  expect sheet.map(cells => cells[2]) == ["Angle", "0", "90", "90", "89", "-89", "1"]
}

test "a tapered tube's pieces have each width and its distance, on screen and on paper" {
  tab = open_on(rules.head_tube, "0/90 @0..40/0 @80..end")
  tab.set_printing(each(false, true))
  expect [1, 2, 3].map(row => widths_of(tab, row).join(", ")) == [
    "112.3 mm at 0, 112.3 mm at 40, 143.7 mm at 120, 143.7 mm at 160",
    "113.0 mm at 0, 113.0 mm at 40",
    "128.8 mm at 0, 144.5 mm at 40, 144.5 mm at 80",
  ]
  for words in [
    "Center the widths on one line, and cut straight from each to the next.",
    "with 5 mm of overlap. The mandrel tapers from ⌀34 mm at 40 mm to ⌀44 mm at 120 mm along the tube.",
  ] {
    expect tab.has_text(css(".cutting .footnote"), words)
  }
}

test "the stay's total is the area of its shapes" {
  tab = open_on(rules.stay, "0x8")
  expect widths_of(tab, 8) == ["105.2 mm at 0", "61.2 mm at 400"]
  expect tab.texts(css(".usage li")) == ["SM 8 pieces, 0.257 m²"]
}

// On one tube or both, their first, last, least and mean widths would each give another order.
test "sorting by width goes by each piece's greatest" {
  for (tube, code) in [
    (rules.stay, "0/0 @100..110/0 @50..300"),
    (rules.head_tube, "0/0 @80..90/0 @50..110"),
  ] {
    tab = open_on(tube, code)
    tab.click("Width")
    expect tab.texts(css(".cutting tbody button")) == ["2", "3", "1"]
  }
}

test "a trimmed tube's pieces are listed as they're cut and laid, on screen and on paper" {
  tab = open_on(rules.trimmed_down_tube, "0/90")
  tab.set_printing(each(false, true))
  expect cuts_in(tab) == [
    "1 | 0° | SM Standard modulus carbon | −20 to 640 mm | 660 mm | 137.4 mm",
    "2 | 90° | SM Standard modulus carbon | −20 to 640 mm | 660 mm | 138.2 mm",
  ]
  expect tab.texts(css(".usage li")) == ["SM 2 pieces, 0.182 m²"]
  expect tab.has_text(css(".cutting .footnote"), "20 mm is sawn off each end.")
}

// Each piece's place and length.
fn places_in(tab: BrowserTab) -> List<Text> {
  tab.texts(css(".cutting tbody td")).chunks(6).map(cells => "{cells[3]}, {cells[4]}")
}

test "a trimmed tube's code is still about the finished tube" {
  tab = open_on(rules.trimmed_down_tube, "0/0x3 @0..90 step 15")
  expect places_in(tab) == [
    "−20 to 640 mm, 660 mm",
    "−20 to 90 mm, 110 mm",
    "−20 to 75 mm, 95 mm",
    "−20 to 60 mm, 80 mm",
  ]
  expect findings_of(tab) == ["Every zone is balanced, and no edge is crowded."]
  tab.type("Layup code", "0/0x2 @15..100 step -15")
  expect places_in(tab)[1..] == ["15–100 mm, 85 mm", "−20 to 115 mm, 135 mm"]
  tab.type("Layup code", "0 @0..640")
  expect findings_of(tab) == ["Line 1: That's off the tube, which runs from 0 to 620 mm."]
}

test "the shortest trim is in the piece and in the note" {
  tab = open_with("0")
  type_and_leave(tab, "Trim, mm", "1")
  expect cuts_in(tab) == ["1 | 0° | SM Standard modulus carbon | −1 to 621 mm | 622 mm | 137.4 mm"]
  expect tab.has_text(css(".cutting .footnote"), "cured, 1 mm is sawn off each end.")
}

test "the longest tube has the whole of the longest trim, at both ends" {
  tab = open_on(Tube { ..rules.down_tube, length: 3000, trim: 100 }, "0")
  expect cuts_in(tab)
    == ["1 | 0° | SM Standard modulus carbon | −100 to 3100 mm | 3200 mm | 137.4 mm"]
}

test "a trimmed piece on a taper has its distances from its own start" {
  tab = open_on(Tube { ..rules.head_tube, trim: 15 }, "0/90 @0..40/0 @80..end")
  expect places_in(tab) == ["−15 to 175 mm, 190 mm", "−15 to 40 mm, 55 mm", "80–175 mm, 95 mm"]
  expect [1, 2, 3].map(row => widths_of(tab, row).join(", ")) == [
    "112.3 mm at 0, 112.3 mm at 55, 143.7 mm at 135, 143.7 mm at 190",
    "113.0 mm at 0, 113.0 mm at 55",
    "128.8 mm at 0, 144.5 mm at 40, 144.5 mm at 95",
  ]
  expect tab.has_text(css(".cutting .footnote"), "15 mm is sawn off each end.")
}

test "all the other results are the same with a trim as without" {
  finished = each(rules.down_tube, rules.head_tube)
  code = "0/45x3 @0..50/90 @end-20..end"
  others = css(".results > :not(.cutting), .finding")
  tab = open_on(finished, code)
  (texts, picture) = (tab.texts(others), tab.attribute(css("#ply-1"), "points"))
  store_frame(tab, [Tube { ..finished, code, trim: 100 }])
  expect places_in(tab)[1] == "−100 to 50 mm, 150 mm"
  expect tab.texts(others) == texts and tab.attribute(css("#ply-1"), "points") == picture
}

type Medium = window(width: Int) | paper

// From this width up, the results scroll in a column of their own.
const two_columns = 960

// Shows the page in this medium, and says whether nothing of the list is cut off there. Nothing may
// scroll sideways, and all that's in a cell has to lie within the page and each box that's round
// the list. `widths` is how many a tapered tube's pieces have in all.
fn is_whole(
  tab: BrowserTab,
  medium: Medium,
  rows: Int,
  widths: Int = 0,
  last_rows: Int? = none,
) -> Bool {
  (page_width, height) = match medium {
    :window(width) => (width, 800)
    :paper => a4_less_margins
  }

  tab.resize(page_width, height)
  tab.set_printing(medium == :paper)

  // Measuring is slow, so a test of many windows may look at just the last rows.
  parts = tab.bounding_boxes(css(".cutting tr:nth-last-child(-n + {last_rows else rows}) td *"))
  boxes = tab.bounding_boxes(css(if page_width < two_columns { all_boxes } else { own_boxes }))

  // A figure that's hidden has no box to measure. Each row has a place, a length and its widths.
  tab.texts(css(".cutting td:nth-child(n + 4) > *")).size == 3 * rows
    and tab.texts(css(".widths li > *")).size == 2 * widths
    and not tab.overflows_horizontally(css(".cutting .data-table"))
    // A sheet doesn't scroll, and the table's empty padding reaches into its margin.
    and (medium == :paper or not tab.overflows_horizontally(css("html")))
    and parts.all(part => 0.0 <= part.x and part.x + part.width <= F64(page_width))
    and boxes.all(box => parts.all(part => is_inside(part, box)))
}

test "no width of the largest tapered layup is cut off, on a phone or on paper" {
  set_time_limit(120s)
  tab = open_on(rules.head_tube, "[0/90]50s")
  expect is_whole(tab, :window(390), rows: 200, widths: 800)
  expect tab.texts(css(".cutting tbody button")) == List.filled_by(200, i => "{i + 1}")
  expect widths_of(tab, 200) == ["268.6 at 0", "268.6 at 40", "300.0 at 120", "300.0 at 160"]
  expect is_whole(tab, :paper, rows: 200, widths: 800)
}

test "no place, length or width of a trimmed tube is cut off on a phone" {
  set_time_limit(120s)
  tab = open_on(Tube { ..rules.head_tube, trim: 15 }, "0/90 @0..40/0 @80..end")
  expect is_whole(tab, :window(390), rows: 3, widths: 9)
  store_frame(tab, [Tube { ..rules.trimmed_down_tube, code: "±45" }])
  expect is_whole(tab, :window(390), rows: 2)
}

test "the list is whole on a narrow phone, with a long material code, and with a taper and a trim" {
  set_time_limit(120s)
  phone = Medium.window(each(320, 360, 390))
  tab = open_tab("/")
  expect is_whole(tab, phone, rows: 20) and widths_in(tab)[0] == "137.4"

  materials = material.stock + [Material { ..material.standard_carbon, code: "HEXCEL8W" }]
  straight = Tube { ..rules.down_tube, code: "HEXCEL8W [0/90 @1000..end]", length: 1200 }
  store_frame(tab, [straight], materials: materials)
  expect is_whole(tab, phone, rows: 2) and widths_in(tab) == ["137.4", "138.2"]

  long = Tube { ..straight, length: 3000, trim: 100 }
  tapered = Tube { ..long, end_diameter: 60, taper_from: 1100, taper_to: 2000 }
  store_frame(tab, [tapered], materials: materials)
  expect is_whole(tab, phone, rows: 2, widths: 8) and places_in(tab)[0] == "−100 to 3100, 3200"
  expect widths_of(tab, 1) == ["137.4 at 0", "137.4 at 1200", "193.9 at 2100", "193.9 at 3200"]
}

// These give the longest figures, code and description that the limits allow.
const widest_tube = Tube {
  ..rules.test_tube,
  length: 3000,
  mandrel: 299.999,
  overlap: 100,
  trim: 100,
}

const widest_material = Material {
  ..material.standard_carbon,
  code: "WWWWWWWW",
  name: "{"Unidirectional ".repeat(9)}{"W".repeat(90)}",
  thickness: 2,
}

fn open_widest(only: Tube, code: Str) -> BrowserTab {
  tab = open_tab("/")
  store_frame(tab, [Tube { ..only, code }], materials: material.stock + [widest_material])
  tab
}

test "the longest figures are whole beside the longest material code, with four widths to a piece" {
  set_time_limit(120s)
  bent = Tube { ..widest_tube, trim: 0, end_diameter: 280, taper_from: 2100, taper_to: 2900 }
  tab = open_widest(bent, "[WWWWWWWW -45]100 @1000..end")
  tab.click("Length")
  expect is_whole(tab, :window(390), rows: 100, widths: 400)
  expect is_whole(tab, :paper, rows: 100, widths: 400)
}

test "so are those of the largest layup with the longest trim, straight or tapered" {
  set_time_limit(120s)
  (only, widths) = each((widest_tube, 0), (Tube { ..widest_tube, end_diameter: 280 }, 799))
  tab = open_widest(only, "[WWWWWWWW -45]199/-45 @1000..end")
  tab.click("Length")
  expect is_whole(tab, :window(390), rows: 200, widths: widths)
  expect is_whole(tab, :paper, rows: 200, widths: widths)
}

// These are on both sides of each width at which the page or the list changes its layout.
const page_widths: List<Int> = [
  320, 360, 384, 385, 448, 449, 544, 545, 640, 641, 736, 737, 959, 960, 1120, 1140, 1366,
]

// The widest figures are in the last rows.
fn cut_off_at(tab: BrowserTab, rows: Int, widths: Int) -> List<Int> {
  page_widths.filter(
    width => not is_whole(tab, :window(width), rows, widths: widths, last_rows: 20)
  )
}

test "the widest list that the limits allow is whole at every width from 320 up, however it's sorted" {
  set_time_limit(120s)
  tapered = Tube { ..widest_tube, end_diameter: 280, taper_to: 2000 }
  (only, widths) = each(
    (widest_tube, 0),
    (Tube { ..widest_tube, trim: 0 }, 0),
    (tapered, 399),
    (Tube { ..tapered, trim: 0 }, 300),
  )

  // A hundred of these plies give each figure as many digits as two hundred would.
  tab = open_widest(only, "WWWWWWWW [-88x99/-88 @1000..end]")
  expect cut_off_at(tab, 100, widths) == []

  tab.key_down("shift")
  for heading in ["Ply", "Angle", "Material", "Lay at", "Length", "Width"] { tab.click(heading) }
  tab.key_up("shift")
  expect cut_off_at(tab, 100, widths) == []
  expect is_whole(tab, :paper, rows: 100, widths: widths)
}
