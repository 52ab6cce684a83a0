import test_tabs { css }
import ./helpers { found_in, open_with, picked_in }

with test_tabs

test "clicking a ply finds its code, even in the far half of a mirror" {
  tab = open_with("[±45/HM 15/90]s")
  tab.click(css("#ply-6"))
  expect found_in(tab) == ["15"] and picked_in(tab) == "ply-6"
  expect tab.count(css(".band:not(.dimmed)")) == 2
  tab.click(css("#ply-8"))
  expect found_in(tab) == ["±45"]
}

test "a ply in a patch has its patch found too" {
  tab = open_with("0\n[30/60] @100..300 step 10")
  tab.click(css("#ply-3"))
  expect found_in(tab) == ["60", "@100..300 step 10"]
}

test "the highlight lies on the code, past wide characters and ten lines down" {
  tab = open_with("\n".repeat(10) + "±45/∓30/HM 15")
  tab.click(css("#ply-5"))
  highlight = tab.bounding_box(css(".editor mark"))
  code = tab.bounding_box(css(".code-line span", text: "15"))
  expect (highlight.x - code.x).abs() < 1.0 and (highlight.width - code.width).abs() < 1.0
  expect (highlight.y + highlight.height / 2.0 - code.y - code.height / 2.0).abs() < 2.0
}

test "the arrow keys go through the plies, and Escape lets go" {
  tab = open_with("0/45")
  tab.focus(css("[role=listbox]"))
  tab.press("escape")
  expect found_in(tab) == [] and picked_in(tab) is none
  tab.press("up")
  expect found_in(tab) == ["0"]
  tab.press("up")
  tab.press("up")
  expect found_in(tab) == ["45"]
  tab.press("down")
  expect found_in(tab) == ["0"]
}

test "the caret picks the ply that it's on" {
  tab = open_with("±45/∓30/0/90")
  expect picked_in(tab) == "ply-6"
  for _ in 0..3 { tab.press("left") }
  expect picked_in(tab) == "ply-5"
}

test "nothing is highlighted in a code that can't be read, or that has lost the ply" {
  tab = open_with("0/45/90")
  tab.click(css("#ply-3"))
  tab.type("Layup code", "0/45/[90")
  expect found_in(tab) == []
  tab.type("Layup code", "")
  expect found_in(tab) == []
}
