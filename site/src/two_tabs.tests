// The frame is shared by all of a browser's tabs, and what's done in one mustn't spoil another's
// work.
import test_tabs { css, open_tab }
import ./helpers { open_with }

with test_tabs

test "a form that was left open doesn't put back a figure that another tab has changed" {
  set_time_limit(120s)
  (first, second) = (open_with("0"), open_tab("/"))
  first.click("Edit SM")
  second.click("Edit SM")
  second.type("Thickness, mm", "0.3")
  second.click("Save")
  first.type("Description", "Mine")
  first.click("Save")
  expect second.texts(css(".material"))[0] == "SM Mine 0.3 mm, 195 g/m², 130 GPa"
}
