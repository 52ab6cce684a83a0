import json
import test_tabs { BrowserTab, css }
import ../helpers { comma_advice, cuts_in, findings_of, open_with, summary_of }
import ../rules/frame { Frame }

with test_tabs

fn problems_in(tab: BrowserTab) -> List<Text> { tab.texts(css("dialog .field small")) }

// Four plies of 0.25 mm are 140.088 mm wide on average, and their wall's area is 135.09 mm².
test "the builder's own figures go into the estimates, and are kept" {
  tab = open_with("0x4")
  tab.click("Edit SM")
  tab.type("Thickness, mm", "0.25")
  tab.type("Weight, g/m²", "400")
  tab.type("Along, E₁ GPa", "150")
  tab.click("Save")
  tab.reload()
  expect summary_of(tab) == ["139.0 g", "4", "1 mm", "32.7 kN/mm", "1 of 1"]
  expect tab.texts(css(".material small"))[0] == "0.25 mm, 400 g/m², 150 GPa"
}

test "a new material can be used by its code" {
  tab = open_with("T8 0")
  tab.click("Add material")
  tab.type("Code", "T8")
  tab.type("Description", "T800 tape")
  tab.click("Save")
  expect cuts_in(tab) == ["1 | 0° | T8 T800 tape | 0–620 mm | 620 mm | 137.4 mm"]
}

test "each wrong figure is explained, and nothing is saved until they're mended" {
  tab = open_with("0x4")
  tab.click("Add material")
  tab.type("Code", "hm")
  tab.type("Description", "Another")
  tab.type("Thickness, mm", "125")
  tab.click("Save")
  expect problems_in(tab) == ["You already have this code.", "Enter 0.01 to 2 mm."]

  tab.type("Code", "")
  tab.type("Thickness, mm", "thin")
  expect problems_in(tab) == ["Fill this in.", "Enter a number, with up to 3 decimals."]

  tab.type("Thickness, mm", "1,000")
  expect problems_in(tab) == ["Fill this in.", comma_advice]

  tab.type("Code", "8T")
  tab.type("Thickness, mm", "0,125")
  expect problems_in(tab) == ["Use up to 8 letters and digits, and begin with a letter."]

  tab.type("Code", "T8")
  tab.type("Across, E₂ GPa", "131")
  tab.click("Save")
  expect problems_in(tab) == ["It can't be stiffer across than along."]

  tab.click("Cancel")
  expect tab.texts(css(".material code")) == ["SM", "HM", "TW", "GL"]
}

test "a form that was left half filled starts afresh" {
  tab = open_with("0x4")
  tab.click("Edit HM")
  tab.type("Thickness, mm", "0.9")
  tab.press("escape")
  tab.click("Edit HM")
  expect tab.value("Thickness, mm") == "0.1" and tab.is_disabled("Code")
}

test "removing a material that's in use is reported, and can be undone" {
  tab = open_with("HM 0")
  tab.click("Edit HM")
  tab.click("Remove")
  expect findings_of(tab) == ["Line 1: There's no material called HM. You have SM, TW, GL."]
  tab.click("Undo")
  expect summary_of(tab)[2] == "0.1 mm" and tab.count(css(".mistake")) == 0

  tab.click("Edit SM")
  expect not tab.is_visible("Remove")
}

test "each field is saved as the figure that its label names" {
  tab = open_with("0")
  tab.click("Edit GL")
  tab.type("Description", "Flax")
  tab.type("Thickness, mm", "0.21")
  tab.type("Weight, g/m²", "275")
  tab.type("Poisson's ratio", "0.41")
  tab.type("Along, E₁ GPa", "35")
  tab.type("Across, E₂ GPa", "4.6")
  tab.type("Shear, G₁₂ GPa", "0.45")
  tab.click("Save")
  saved = json.decode<Frame>(tab.stored(:local, "frame") else panic("nothing was saved"))
  expect saved.materials[3] == Material {
    code: "GL",
    name: "Flax",
    thickness: 0.21,
    grams_per_square_meter: 275,
    along: 35,
    across: 4.6,
    shear: 0.45,
    poisson: 0.41,
  }
}

test "Undo doesn't overwrite a material that has taken the removed one's code" {
  tab = open_with("HM 0")
  tab.click("Edit HM")
  tab.click("Remove")
  tab.click("Add material")
  tab.type("Code", "hm")
  tab.type("Description", "New stock")
  tab.click("Save")
  tab.click("Undo")
  expect cuts_in(tab) == ["1 | 0° | hm New stock | 0–620 mm | 620 mm | 137.4 mm"]
}
