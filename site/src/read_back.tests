// The claims end at the report. These tests put a long, faulty tube on the page, and read back all
// that each view makes of its report.
import csv
import test_tabs { BrowserTab, css, open_tab }
import ./helpers { cuts_in, findings_of, found_in, picked_in, store_frame, summary_of }
import ./rules/helpers as rules
import ./rules/ply { Ply }
import ./rules/tube { Tube }
import ./rules/report

with test_tabs

const mast = Tube {
  id: 1,
  name: "Mast",
  length: 2999,
  mandrel: 299.5,
  overlap: 100,
  most_ending: 3,
  ending_within: 40,
  code: """
    [90/-/+89/HM 0]2s @0..end-1
    TW [±1]6 @100..mid step 50
    GL 0x4 @mid+100..end-100 step 10
    hm: 60x4 @2200..2500
    [0/90]2 @2990..end-1
    """,
}

fn open_mast() -> BrowserTab {
  tab = open_tab("/")
  store_frame(tab, [mast])
  tab.reload()
  tab
}

fn mast_report() -> report.Report { rules.report_for(mast.code, tube: mast) }

fn angle_of(ply: Ply) -> Text {
  if ply.angle < 0 {
    "−{-ply.angle}°"
  } else if 0 < ply.angle < 90 {
    "+{ply.angle}°"
  } else {
    "{ply.angle}°"
  }
}

test "the list and its download have every piece of the report" {
  (tab, cuts) = (open_mast(), mast_report().cuts)
  tab.click("Download CSV")
  (listed, downloaded) = (cuts_in(tab), csv.rows(tab.downloads()[0].text(), ',')[1..])
  expect cuts.size == 40 and listed.size == 40 and downloaded.size == 40
  for i, cut in cuts {
    (from, to, fiber) = (cut.ply.extent.from, cut.ply.extent.to, cut.ply.material)
    width = "{cut.greatest() / 10}.{cut.greatest() % 10}"
    expect listed[i]
      == "{i + 1} | {angle_of(cut.ply)} | {fiber.code} {fiber.name} | {from}–{to} mm | {to - from} mm | {width} mm"
    expect downloaded[i].join(" ")
      == "{i + 1} {fiber.code} {cut.ply.angle} {from} {to} {to - from} {width}"
  }

  expect tab.has_text(css(".cutting .footnote"), "on the 299.5 mm mandrel, with 100 mm of overlap.")
}

test "the table, the strip and the summary have every zone of the report" {
  (tab, zones) = (open_mast(), mast_report().zones)
  rows = tab.texts(css(".zones tbody td")).chunks(10).map(cells => cells.join(" | "))
  expect zones.size == 37 and rows.size == 37 and tab.count(css(".zone")) == 37
  for i, zone in zones {
    verdict = match zone.balance {
      :balanced => "Balanced"
      :unbalanced => "Unbalanced"
      :bare => "Bare"
    }

    expect rows[i]
      == [
        "{zone.name} | {verdict} | {zone.extent.from}–{zone.extent.to} mm | {zone.wall.size}",
        "{(F64(zone.microns()) / 1000.0).to_fixed(3)} mm | {zone.grams.to_fixed(1)} g",
        "{zone.at_start.modulus.to_fixed(1)} GPa | {(zone.at_start.stretching / 1000.0).to_fixed(2)} MN",
        "{zone.at_start.bending.to_fixed(0)} N·m² | {zone.at_start.twisting.to_fixed(0)} N·m²",
      ].join(" | ")

    // Most of these zones are too narrow for words in the strip, which leaves a tip and a mark.
    expect tab.attribute("Zone {zone.name}", "data-tip")
      == "Zone {zone.name}, {zone.extent.from}–{zone.extent.to} mm: {verdict}"
    expect tab.count(css(".zone:nth-of-type({i + 1}) .verdict.{zone.balance.name}")) == 1
  }

  expect summary_of(tab)[1..] == ["40", "0–4.3 mm", "0 kN/mm", "23 of 37"]
}

test "every fault is listed, and every crowded place is underlined, to the far end" {
  tab = open_mast()
  found = findings_of(tab)
  expect found[..5] == [
    "4 plies end together at 1599–1629 mm.",
    "4 plies end together at 2200 mm.",
    "4 plies end together at 2500 mm.",
    "4 plies end together at 2869–2899 mm.",
    "20 plies end together at 2990–2998 mm.",
  ]
  expect found.size == 5 + 14
  expect found.last() == "Zone AK (2998–2999 mm) has no plies."
  expect tab.texts(css(".underline")) == ["4 end", "4 end", "4 end", "4 end", "20 end"]

  // The editor marks each token by itself, so these have no spaces.
  expect tab.texts(css(".is-marked")).join("")
    == "@0..end-1@mid+100..end-100step10@2200..2500@2990..end-1"

  wall = tab.bounding_box(css(".wall"))
  for i, from in [1599, 2200, 2500, 2869, 2990] {
    line = tab.bounding_box(css(".underline:nth-child({i + 1})"))
    expect (line.x - wall.x - wall.width * F64(from) / 2999.0).abs() < 1.0
  }
}

test "every ply is drawn, and the arrow keys find each one's own code" {
  set_time_limit(120s)
  (tab, plies) = (open_mast(), mast_report().plies)
  expect tab.count(css(".band")) == 40
  tab.focus(css("[role=listbox]"))
  for i, ply in plies {
    tab.press("up")
    patch = ply.patch_code else panic("each of these plies is in a patch")
    expect picked_in(tab) == "ply-{i + 1}"
    expect found_in(tab) == [ply.code, patch].map(span => Text(mast.code[span.start..span.end]))
  }
}
