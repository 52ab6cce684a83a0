// The frame is shared by all of a browser's tabs, and what's done in one mustn't spoil another's
// work.
import random
import test_tabs { BrowserTab, css, open_tab, role }
import ./helpers { open_with, pick_from_menu, store_frame, summary_of }
import ./rules/helpers as rules
import ./rules/tube { Tube }

with test_tabs

test "a form that was left open doesn't put back a figure that another tab has changed" {
  set_time_limit(120s)
  (first, second) = (open_with("0"), open_tab("/"))
  first.click("Edit SM")
  second.click("Edit SM")
  second.type("Thickness, mm", "0.3")
  second.click("Save")
  first.type("Description", "Mine")
  first.click("Save")
  expect second.texts(css(".material"))[0] == "SM Mine 0.3 mm, 195 g/m², 130 GPa"
}

// Each of a material's fields, with something that HM doesn't have there.
const new_figures: List<(Text, Text)> = [
  ("Description", "Flax"),
  ("Thickness, mm", "0.21"),
  ("Weight, g/m²", "275"),
  ("Poisson's ratio", "0.41"),
  ("Along, E₁ GPa", "35"),
  ("Across, E₂ GPa", "4.6"),
  ("Shear, G₁₂ GPa", "0.45"),
]

fn figures_of_hm(tab: BrowserTab) -> List<(Text, Text)> {
  tab.click("Edit HM")
  new_figures.map(((field, _)) => (Text(field), tab.value(field)))
}

test "each of a material's figures is kept, whichever of two open forms it's typed in" {
  set_time_limit(120s)
  turn = each(0, 1)
  tabs = [open_with("0"), open_tab("/")]
  for tab in tabs { tab.click("Edit HM") }
  for i, (field, text) in new_figures { tabs[(i + turn) % 2].type(field, text) }
  for tab in tabs { tab.click("Save") }
  expect figures_of_hm(tabs[0]) == new_figures
}

test "Undo brings back a material as it was last saved, in whichever tab" {
  set_time_limit(120s)
  (first, second) = (open_with("0"), open_tab("/"))
  first.click("Edit HM")
  second.click("Edit HM")
  for (field, text) in new_figures { second.type(field, text) }
  second.click("Save")
  first.click("Remove")
  first.click("Undo")
  expect figures_of_hm(second) == new_figures
}

test "a tab isn't moved to the new tube that takes a removed one's id, and keeps its form" {
  set_time_limit(120s)
  (first, second) = (open_tab("/"), open_tab("/"))
  for tab in [first, second] { tab.click("Top tube") }
  pick_from_menu(second, "Remove this tube")
  first.click("Add material")
  first.type("Code", "T8")
  second.click(role(:button, "New tube"))
  expect first.texts(css("[role=tab][aria-selected=true]")) == ["Down tube"]
  expect first.value("Code") == "T8"
}

// Some of the ids 1 to 3, in any order. Each tube has `plies` plies, or else a mistake.
fn drawn_tubes(plies: Int) -> List<Tube> {
  var dice = random.new(plies), ids: List<Int> = [1, 2, 3]
  dice.shuffle(edit ids)
  var tubes = List<Tube>()
  for id in ids[..1 + dice.below(3)] {
    code = if dice.below(2) == 0 { "0x{plies}" } else { "[0x{plies}" }
    tubes.push(Tube { ..rules.test_tube, id, name: "Tube {id}", code })
  }

  tubes
}

test "whatever another tab saves, the open tube stays open for as long as it's there" {
  set_time_limit(120s)
  tab = open_tab("/")
  var open_id = 1
  for tubes in List.filled_by(25, i => drawn_tubes(i + 1)) {
    store_frame(tab, tubes)
    if not tubes.any(it => it.id == open_id) { open_id = tubes[0].id }
    expect tab.value("Name") == "Tube {open_id}"
  }
}

test "whatever another tab saves, a material's form keeps what's been typed" {
  set_time_limit(120s)
  tab = open_tab("/")
  tab.click("Add material")
  tab.type("Code", "T8")
  for plies in 1..=25 {
    store_frame(tab, drawn_tubes(plies))
    expect tab.is_visible("New material") and tab.value("Code") == "T8"
  }
}

test "whatever another tab saves, the only plies drawn are the open tube's own" {
  set_time_limit(120s)
  tab = open_tab("/")
  for plies in 1..=25 {
    store_frame(tab, drawn_tubes(plies))
    has_mistake = tab.value("Layup code").starts_with("[")
    expect tab.count(css(".band")) == if has_mistake { 0 } else { plies }
  }
}

test "after another tab's save, a mistake that's typed here still leaves the last picture up" {
  set_time_limit(120s)
  (first, second) = (open_with("0x4"), open_tab("/"))
  second.click("Top tube")
  second.type("Layup code", "90")
  first.type("Layup code", "0x4/")
  expect summary_of(first)[1] == "4"
}

test "so does one that's typed before this tab has heard of that save, as when it was frozen" {
  tab = open_with("0x4")
  saved = tab.stored(:local, "frame") else panic("the code was saved")
  tab.store(:local, "frame", saved.replace("0x4", "0x3"), is_heard: false)
  tab.type("Layup code", "0x4/")
  expect summary_of(tab)[1] == "4"
}
