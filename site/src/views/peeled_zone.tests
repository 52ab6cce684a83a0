import test_tabs { css }
import ../helpers { found_in, open_with }

with test_tabs

const layup = "90/HM 30 @0..100/0 @300..400/-30"

test "a zone is peeled from its outermost ply to its innermost" {
  tab = open_with(layup)
  tab.click("Zone A")
  expect tab.texts(css(".peeled h2")) == ["Zone A, peeled back 0–100 mm, 3 plies"]
  expect tab.texts(css(".sleeve text")) == ["−30°", "SM", "+30°", "HM", "90°", "SM"]
  expect tab.texts(css(".unpartnered .angle")) == ["−30°", "+30°"]
  tab.click("Zone B")
  expect tab.texts(css(".sleeve .angle")) == ["−30°", "90°"]
}

test "picking a ply opens a zone that has it, and a sleeve finds its code" {
  tab = open_with(layup)
  tab.click("Ply 3")
  expect tab.attribute("Zone C", "aria-pressed") == "true"
  tab.click(css(".sleeve.fiber-hoop .shade"))
  expect found_in(tab) == ["90"] and tab.attribute("Zone C", "aria-pressed") == "true"
}
