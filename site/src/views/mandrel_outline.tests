import test_tabs { css }
import ../helpers { open_on, open_with }
import ../rules/helpers as rules
import ../rules/tube { Tube }

with test_tabs

const marks = ".mandrel-outline :is(.diameter, .bend span)"

test "the outline is marked with its diameters and bends, and lines up with the section" {
  tab = open_on(rules.head_tube, "0")
  tab.set_printing(each(false, true))
  expect tab.texts(css(marks)) == ["Bend at 40", "Bend at 120", "⌀34 mm", "⌀44 mm"]
  expect tab.attribute(css(".mandrel-outline polygon"), "points")
    == "0,38.64 40,38.64 120,50 160,50 160,-50 120,-50 40,-38.64 0,-38.64"

  (wall, outline) =
    (tab.bounding_box(css(".wall")), tab.bounding_box(css(".mandrel-outline polygon")))
  expect (outline.x - wall.x).abs() < 1.5 and (outline.width - wall.width).abs() < 1.5
  for i, bend in tab.bounding_boxes(css(".bend")) {
    expect (bend.x - wall.x - wall.width * [0.25, 0.75][i]).abs() < 1.0
  }
}

test "a taper from end to end has no bends, and a straight tube has no outline" {
  expect open_with("0").count(css(".mandrel-outline")) == 0
  tab = open_on(rules.stay, "0")
  expect tab.texts(css(marks)) == ["⌀30 mm", "⌀16 mm"]
  expect tab.attribute(css(".mandrel-outline polygon"), "points")
    == "0,50 400,26.67 400,-26.67 0,-50"
}

test "on a phone, the marks of two bends that are close together stay apart and in the drawing" {
  from = each(1, 1500, 2998)
  short = Tube {
    ..rules.stay,
    length: 3000,
    end_diameter: 29.875,
    taper_from: from,
    taper_to: from + 1,
  }

  tab = open_on(short, "0")
  tab.resize(390, 800)
  (wall, boxes) = (tab.bounding_box(css(".wall")), tab.bounding_boxes(css(marks)))
  expect boxes.size == 4
  for i, box in boxes {
    expect wall.x - 1.0 <= box.x and box.x + box.width <= wall.x + wall.width + 1.5
    for other in boxes[..i] {
      expect other.x + other.width <= box.x or (other.y - box.y).abs() >= box.height
    }
  }
}
