import test_tabs
import ./helpers { mark_in, open_on, summary_of, type_and_leave, widths_of }
import ./rules/helpers as rules

with test_tabs

test "the mark names a refused field first, then the taper, and then the code" {
  tab = open_on(rules.head_tube, "0")
  tab.type("Layup code", "0/")
  tab.type("Taper to, mm", "89")
  tab.type("Trim, mm", "101")
  expect mark_in(tab) == ["Out of date. Mend the field “Trim, mm”."]
  tab.type("Trim, mm", "0")
  expect mark_in(tab) == ["Out of date. Mend the taper."]
  tab.type("Taper to, mm", "120")
  expect mark_in(tab) == ["Out of date. This is the last layup that could be read."]
  tab.type("Layup code", "0")
  expect mark_in(tab) == []
}

test "with no results to show, it names the code first, then the taper, and a refused field last" {
  tab = open_on(rules.head_tube, "0")
  tab.type("Layup code", "0/")
  type_and_leave(tab, "Taper to, mm", "89")
  tab.reload()
  tab.type("Trim, mm", "101")
  expect mark_in(tab) == ["Mend the code to see this tube."] and summary_of(tab) == []
  tab.type("Layup code", "0")
  expect mark_in(tab) == ["Mend the taper to see this tube."] and summary_of(tab) == []
  type_and_leave(tab, "Taper to, mm", "120")
  expect mark_in(tab) == ["Out of date. Mend the field “Trim, mm”."] and summary_of(tab)[1] == "1"
}

test "the results follow a saved taper as it's mended, and the last that fitted stay up" {
  tab = open_on(rules.head_tube, "0")
  type_and_leave(tab, "Taper to, mm", "89")
  tab.type("Taper to, mm", "100")
  expect mark_in(tab) == [] and widths_of(tab, 1)[2] == "143.7 mm at 100"
  tab.type("Taper to, mm", "10")
  expect mark_in(tab) == ["Out of date. Mend the taper."]
  expect widths_of(tab, 1)[2] == "143.7 mm at 100"
  tab.type("Taper to, mm", "90")
  expect mark_in(tab) == [] and widths_of(tab, 1)[2] == "143.7 mm at 90"
}

test "while the saved taper fits, they wait until the field is left" {
  tab = open_on(rules.head_tube, "0")
  tab.type("Taper to, mm", "100")
  expect mark_in(tab) == [] and widths_of(tab, 1)[2] == "143.7 mm at 120"
  tab.press("tab")
  expect mark_in(tab) == [] and widths_of(tab, 1)[2] == "143.7 mm at 100"
}
