import random
import test_tabs { BrowserTab, css, open_tab }
import ../helpers { findings_of, found_in, open_with, picked_in }
import ../rules/helpers as rules
import ../rules/samples

with test_tabs

fn underlined_in(tab: BrowserTab) -> Text { tab.texts(css(".is-marked")).join("") }

test "crowded edges are underlined in the code and in the section" {
  tab = open_with("0\n±45 @0..155\n90 @155..310\n0 @400..500")
  expect findings_of(tab) == ["3 plies end together at 155 mm."]
  expect underlined_in(tab) == "@0..155@155..310"
  expect tab.texts(css(".underline")) == ["3 end"]

  (wall, line) = (tab.bounding_box(css(".wall")), tab.bounding_box(css(".underline")))
  expect (line.x - wall.x - wall.width / 4.0).abs() < 1.0
}

test "a run of close edges is underlined from its first to its last" {
  tab = open_with("0\n0x32 @0..162 step 2")
  expect findings_of(tab) == ["32 plies end together at 100–162 mm."]
  (wall, line) = (tab.bounding_box(css(".wall")), tab.bounding_box(css(".underline")))
  expect (line.width - wall.width / 10.0).abs() < 1.0
}

test "the step that the sample suggests does mend it" {
  set_time_limit(120s)
  tab = open_tab("/")
  expect findings_of(tab) == ["3 plies end together at 230 mm.", "3 plies end together at 370 mm."]
  tab.type("Layup code", tab.value("Layup code").replace("..370", "..370 step 25"))
  expect findings_of(tab) == ["Every zone is balanced, and no edge is crowded."]
  expect underlined_in(tab) == "" and tab.count(css(".underline")) == 0
}

test "an unbalanced zone names the ply that has no partner, and leads to its code" {
  tab = open_with("0/45/-45 @0..100/HM 30 @500..end")
  expect findings_of(tab) == [
    "Zone B (100–500 mm) is unbalanced. Ply 2 (+45° SM) has no partner.",
    "Zone C (500–620 mm) is unbalanced. Ply 2 (+45° SM) and 1 other have no partner.",
  ]
  tab.click(findings_of(tab)[0])
  expect found_in(tab) == ["45"] and picked_in(tab) == "ply-2"
  expect tab.attribute("Zone B", "aria-pressed") == "true"
}

test "a gap in the tube is reported, and an empty code gets a hint that works" {
  tab = open_with("0 @0..600")
  expect findings_of(tab) == ["Zone B (600–620 mm) has no plies."]
  tab.type("Layup code", "")
  expect findings_of(tab) == ["Write the first ply, or try [0/+-45/90]s."]
  tab.type("Layup code", "[0/+-45/90]s")
  expect tab.count(css(".band")) == 8
}

test "a crowded place leads to its first ply, and a gap to its zone and no ply" {
  tab = open_with("0 @0..600\n[90/±45] @200..300 step 2")
  expect findings_of(tab) == [
    "3 plies end together at 200–204 mm.",
    "3 plies end together at 296–300 mm.",
    "Zone C (202–204 mm) is unbalanced. Ply 3 (+45° SM) has no partner.",
    "Zone E (296–298 mm) is unbalanced. Ply 3 (+45° SM) has no partner.",
    "Zone H (600–620 mm) has no plies.",
  ]
  tab.click(findings_of(tab)[1])
  expect picked_in(tab) == "ply-2" and tab.attribute("Zone E", "aria-pressed") == "true"
  tab.click(findings_of(tab)[4])
  expect picked_in(tab) is none and tab.attribute("Zone H", "aria-pressed") == "true"
}

test "all the plies that have no partner are counted" {
  expect findings_of(open_with("±45/45x3/-30"))
    == ["Zone A (0–620 mm) is unbalanced. Ply 3 (+45° SM) and 3 others have no partner."]
}

test "a place where plies stop leads to the zone beside it, and not to where they start" {
  tab = open_with("0/0 @0..50/0 @200..300/0x3 @0..500")
  tab.click("3 plies end together at 500 mm.")
  expect tab.texts(css(".peeled h2")) == ["Zone D, peeled back 300–500 mm, 4 plies"]
}

test "any crowded place leads to a zone that touches it" {
  set_time_limit(120s)
  tab = open_tab("/")
  var dice = random.new(1), tried = 0
  for _ in 0..8 {
    code = rules.code_from(List.filled_by(9, _ => rules.Sketch {
      angle: 0,
      material: 0,
      from: dice.below(6),
      length: dice.below(6),
    }))

    tab.press_in("Layup code", "ctrl+a")
    tab.paste("Layup code", code)
    expect tab.value("Layup code") == code
    found = rules.report_for(code, tube: samples.starting_frame.tubes[0])
    for i, place in found.crowded {
      tab.click(css(".finding:nth-child({i + 1})"))
      beside =
        found.zones.filter(zone => zone.extent.from <= place.to and place.from <= zone.extent.to)
      expect beside.any(zone => tab.attribute("Zone {zone.name}", "aria-pressed") == "true")
      tried += 1
    }
  }

  expect tried >= 10
}
