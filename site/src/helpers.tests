import csv
import json
import test_tabs { BoundingBox, BrowserTab, css, open_tab, wait }
import ./rules/frame { Frame }
import ./rules/material { Material }
import ./rules/tube { Tube }

pub const comma_advice = "The comma could mark thousands. Write a point, or leave it out."

// Opens the page on the sample down tube, which is 620 mm long on a 42 mm mandrel, and replaces
// its code.
pub fn open_with(code: Str) -> BrowserTab {
  tab = open_tab("/")
  tab.type("Layup code", code)
  tab
}

// Opens the page on a frame of just this tube.
pub fn open_on(only: Tube, code: Str) -> BrowserTab {
  tab = open_tab("/")
  store_frame(tab, [Tube { ..only, code }])
  tab
}

// The page hears this as another tab's save.
pub fn store_frame(tab: BrowserTab, tubes: List<Tube>, materials: List<Material> = material.stock) {
  store_text(tab, json.encode(Frame { tubes, materials }))
}

// This is for what today's page wouldn't save, such as an older frame or a spoiled one.
pub fn store_text(tab: BrowserTab, text: Str) { tab.store(:local, "frame", text) }

// Either of these saves a size, but Enter keeps the focus in its field.
pub fn type_and_leave(tab: BrowserTab, field: Str, text: Str) {
  tab.type(field, text)
  tab.press("tab")
}

pub fn type_and_enter(tab: BrowserTab, field: Str, text: Str) {
  tab.type(field, text)
  tab.press("enter")
}

pub fn summary_of(tab: BrowserTab) -> List<Text> { tab.texts(css(".summary dd")) }

pub fn findings_of(tab: BrowserTab) -> List<Text> { tab.texts(css(".finding")) }

// Each highlight in the code, and the ply that's picked in the section.
pub fn found_in(tab: BrowserTab) -> List<Text> { tab.texts(css(".editor mark")) }

pub fn picked_in(tab: BrowserTab) -> Text? {
  tab.attribute(css("[role=listbox]"), "aria-activedescendant")
}

// The rows of a table, with " | " between their cells.
pub fn cuts_in(tab: BrowserTab) -> List<Text> {
  tab.texts(css(".cutting tbody td")).chunks(6).map(cells => cells.join(" | "))
}

pub fn widths_in(tab: BrowserTab) -> List<Text> { tab.texts(css(".cutting tbody td:last-child")) }

// Each width of a tapered tube's piece, as in "112.3 mm at 40".
pub fn widths_of(tab: BrowserTab, row: Int) -> List<Text> {
  tab.texts(css(".cutting tbody tr:nth-child({row}) li"))
}

pub fn tubes_in(tab: BrowserTab) -> List<Text> { tab.texts(css("[role=tab]")) }

pub fn pick_from_menu(tab: BrowserTab, item: Str) {
  tab.click("More")
  tab.click(item)
}

pub fn open_file(tab: BrowserTab, text: Str) {
  tab.add_file("frame.json", "application/json", text.bytes)
  tab.type(css("input[type=file]"), "frame.json")
}

pub fn mark_in(tab: BrowserTab) -> List<Text> { tab.texts(css(".out-of-date")) }

// Each piece's length and width, as in "620 × 137.4" or "400 × 99.7 at 0 55.7 at 400".
pub fn printed_by(tab: BrowserTab) -> List<Text> {
  tab.set_printing(true)
  cells = tab.texts(css(".cutting tbody td"))
  tab.set_printing(false)
  cells.chunks(6).map(row => "{row[4]} × {row[5]}".replace(" mm", ""))
}

// On some phones, a tap on a button leaves the focus where it was.
pub fn downloaded_by(tab: BrowserTab, keeps_focus: Bool = false) -> List<Text> {
  // Chromium drops any downloads past the tenth in a second.
  wait(1s)
  earlier = tab.downloads().size
  if keeps_focus { tab.fire_event("Download CSV", "click") } else { tab.click("Download CSV") }
  [file] = tab.downloads()[earlier..] else panic("there should be one download")
  csv.rows(file.text(), ',')[1..].map(row => {
    if row.size == 7 { return "{row[5]} × {row[6]}" }
    pairs = row[6..].chunks(2).filter(pair => pair != ["", ""])
    "{row[5]} × {pairs.map(pair => "{pair[1]} at {pair[0]}").join(" ")}"
  })
}

pub fn offers_no_list(tab: BrowserTab) -> Bool {
  tab.count(css(".cutting")) == tab.count(css("[inert] .cutting")) and printed_by(tab) == []
}

pub fn is_inside(inner: BoundingBox, outer: BoundingBox) -> Bool {
  outer.x <= inner.x
    and inner.x + inner.width <= outer.x + outer.width
    and outer.y <= inner.y
    and inner.y + inner.height <= outer.y + outer.height
}
