import test_tabs { BrowserTab, css, open_tab, role, wait }
import ../helpers {
  findings_of, found_in, open_on, open_with, pick_from_menu, summary_of, tubes_in, widths_of,
}
import ../rules/helpers as rules

with test_tabs

test "each tube keeps its own code, and the open one stays open" {
  tab = open_with("0x4")
  tab.click("Top tube")
  expect findings_of(tab) == ["Every zone is balanced, and no edge is crowded."]
  tab.click("Chainstay")
  tab.reload()
  expect findings_of(tab) == ["Zone B (100–160 mm) is unbalanced. Ply 14 (+45° SM) has no partner."]
  tab.click("Down tube")
  expect tab.value("Layup code") == "0x4"
}

test "one tube's picture or picked ply isn't shown for another" {
  tab = open_with("[0")
  tab.click("Top tube")
  tab.click("Ply 2")
  expect found_in(tab) == ["±45"]
  tab.click("Chainstay")
  expect found_in(tab) == []
  tab.click("Down tube")
  expect tab.is_visible("Mend the code to see this tube.") and summary_of(tab) == []
}

test "a number that's typed just before changing tubes goes to the right one" {
  tab = open_tab("/")
  tab.type("Length, mm", "700")
  tab.click("Top tube")
  expect tab.value("Length, mm") == "540"
  tab.click("Down tube")
  expect tab.value("Length, mm") == "700"
}

test "tubes can be added, named and copied" {
  tab = open_tab("/")
  tab.click(role(:button, "New tube"))
  expect tab.is_focused("Layup code") and tab.value("Layup code") == ""
  tab.type("Layup code", "±45")
  tab.type("Name", "Seat tube")
  pick_from_menu(tab, "Duplicate this tube")
  expect tab.value("Layup code") == "±45"
  expect tubes_in(tab) == ["Down tube", "Seat tube", "Seat tube copy", "Top tube", "Chainstay"]
  tab.type("Name", " ")
  expect tubes_in(tab)[2] == "Unnamed tube"
}

test "a new tube starts with the open one's sizes and taper" {
  tab = open_on(rules.head_tube, "0")
  tab.click(role(:button, "New tube"))
  tab.type("Layup code", "90")
  sizes = ["Length, mm", "Mandrel ⌀, mm", "End ⌀, mm", "Taper from, mm", "Taper to, mm"]
  expect tab.value("Name") == "New tube"
  expect sizes.map(field => tab.value(field)) == ["160", "34", "44", "40", "120"]
  expect widths_of(tab, 1)
    == ["112.3 mm at 0", "112.3 mm at 40", "143.7 mm at 120", "143.7 mm at 160"]
}

test "Undo is on offer for ten seconds" {
  tab = open_tab("/")
  pick_from_menu(tab, "Remove this tube")
  wait(9s)
  expect tab.is_visible("Undo")
  wait(2s)
  expect not tab.is_visible("Undo")
}

test "a removed tube comes back with Undo, even if another has taken its id" {
  tab = open_with("0x4")
  pick_from_menu(tab, "Remove this tube")
  expect tubes_in(tab) == ["Top tube", "Chainstay"]
  tab.click(role(:button, "New tube"))
  tab.click("Undo")
  expect tubes_in(tab) == ["Down tube", "Top tube", "New tube", "Chainstay"]
  expect tab.value("Layup code") == "0x4"
}

test "two tabs can work on different tubes, and one can remove the other's" {
  (first, second) = (open_tab("/"), open_tab("/"))
  second.click("Top tube")
  first.type("Layup code", "0")
  second.type("Layup code", "90")
  expect first.value("Layup code") == "0"

  pick_from_menu(first, "Remove this tube")
  expect first.value("Layup code") == "90"
  pick_from_menu(first, "Remove this tube")
  expect tubes_in(second) == ["Chainstay"] and second.value("Length, mm") == "400"
  second.click("More")
  expect second.is_disabled("Remove this tube")
}

test "a removed tube's picture isn't shown for the tube that takes its id" {
  tab = open_tab("/")
  tab.click("Top tube")
  tab.type("Layup code", "[0")
  tab.click("Down tube")
  pick_from_menu(tab, "Remove this tube")
  pick_from_menu(tab, "Duplicate this tube")
  expect tubes_in(tab) == ["Top tube", "Top tube copy", "Chainstay"]
  expect summary_of(tab) == [] and tab.is_visible("Mend the code to see this tube.")
}
