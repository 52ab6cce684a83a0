import test_tabs { css }
import ../helpers { open_with }

with test_tabs

test "each ply is drawn at its own place and thickness, in the color of its direction" {
  tab = open_with("HM -30 @100..200/90 @100..200")
  expect tab.attribute(css(".band.fiber-minus"), "points") == "100,0 200,0 200,100 100,100"
  expect tab.attribute(css(".band.fiber-hoop"), "points") == "100,100 200,100 200,225 100,225"
  expect tab.texts(css(".wall .label")) == ["−30° HM", "90° SM"]
}

test "the scales fit the tube" {
  tab = open_with("0x16")
  expect tab.attribute(css(".wall svg"), "viewBox") == "0 0 620 2000"
  expect tab.texts(css(".level span")) == ["0 mm", "0.5 mm", "1 mm", "1.5 mm", "2 mm"]
  expect tab.texts(css(".ruler span")) == ["0", "100", "200", "300", "400", "500", "600"]
}

test "the scale's marks and a ply's label line up with the ply" {
  tab = open_with("0x4/90 @100..300")
  (ply, label) = (tab.bounding_box(css("#ply-5")), tab.bounding_box(css(".label", text: "90° SM")))
  wall = tab.bounding_box(css(".wall"))
  expect (label.y + label.height / 2.0 - ply.y - ply.height / 2.0).abs() < 1.0
  expect (label.x - ply.x).abs() < 1.5 and (label.width - ply.width).abs() < 1.5

  level = tab.bounding_box(css(".level", text: "0.6 mm"))
  expect (level.y - wall.y - wall.height * 0.4).abs() < 1.5
  tick = tab.bounding_box(css(".ruler span", text: "100"))
  expect (tick.x + tick.width / 2.0 - ply.x).abs() < 1.5
}

test "each ply of a thick wall is still tall enough to click" {
  expect open_with("0x100").bounding_box(css("#ply-50")).height >= 3.9
}

test "a thin veil among thicker plies is still tall enough to see and to click" {
  tab = open_with("[0/±45/90]3/GL 0/[0/±45/90]3")
  tab.click("Edit GL")
  tab.type("Thickness, mm", "0.02")
  tab.click("Save")
  expect tab.bounding_box(css("#ply-13")).height >= 3.9
}
