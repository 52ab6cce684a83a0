import json
import test_tabs { BrowserTab, css, open_tab }
import ./helpers {
  cuts_in, open_file, open_on, open_with, pick_from_menu, store_frame, store_text, summary_of,
  tubes_in, type_and_leave, widths_in, widths_of,
}
import ./rules/helpers as rules
import ./rules/tube { Tube }

with test_tabs

fn saved_file(tab: BrowserTab) -> Text {
  pick_from_menu(tab, "Save frame as a file")
  tab.downloads().last()?.text() else panic("nothing was downloaded")
}

test "a saved frame opens in another browser, once that's confirmed" {
  first = open_with("[±45]s")
  first.type("Name", "Fork")
  file = saved_file(first)

  second = open_tab("/", browser: "laptop")
  open_file(second, file)
  second.click("Cancel")
  expect tubes_in(second)[0] == "Down tube"
  open_file(second, file)
  second.click("Replace")
  expect tubes_in(second)[0] == "Fork" and second.value("Layup code") == "[±45]s"
}

test "a file that isn't a sound frame changes nothing" {
  tab = open_with("0x4")
  file = saved_file(tab)
  for text in ["hello", file.replace("620", "-620"), file.replace(`"code":"HM"`, `"code":"sm"`)] {
    tab.reload()
    open_file(tab, text)
    expect tab.is_visible("That isn't a frame that was saved from this page.")
    expect tab.value("Layup code") == "0x4"
  }
}

test "the samples can be brought back" {
  tab = open_with("0x4")
  pick_from_menu(tab, "Go back to the samples")
  tab.click("Replace")
  expect tab.value("Layup code").starts_with("# The first ply")
}

test "work goes on when the browser can't save it, and can still be downloaded" {
  tab = open_with("0")
  tab.set_storage_full(true)
  tab.type("Layup code", "0x4/90")
  expect tab.count(css(".band")) == 5 and saved_file(tab).contains("0x4/90")
}

test "the old frame's picture isn't shown for an opened tube that can't be read" {
  tab = open_with("0x4")
  open_file(tab, saved_file(tab).replace("0x4", "[0"))
  tab.click("Replace")
  expect tab.is_visible("Mend the code to see this tube.") and tab.count(css(".band")) == 0
}

test "nor is the old frame's picture shown for that tube in another tab" {
  set_time_limit(120s)
  (first, second) = (open_with("0x4"), open_tab("/"))
  open_file(first, saved_file(first).replace("0x4", "[0").replace("Down tube", "Fork"))
  first.click("Replace")
  expect second.value("Name") == "Fork" and summary_of(second) == []
}

test "a file that doesn't give a tube's mandrel is refused" {
  tab = open_with("0x4")
  open_file(tab, saved_file(tab).replace("mandrel", "mandril"))
  expect tab.is_visible("That isn't a frame that was saved from this page.")
}

test "each line of an opened code is laid, whatever it ends with" {
  tab = open_with("0x4")
  open_file(tab, saved_file(tab).replace("0x4", `# Hoop first\r90\n0`))
  tab.click("Replace")
  expect tab.value("Layup code") == "# Hoop first\n90\n0" and summary_of(tab)[1] == "2"
}

test "a frame with a misread code opens with its text untouched, and that tube shows the mistake" {
  set_time_limit(120s)
  (code, underlined) = each(("0,45,90", ","), ("[02/90]s", "02"))
  tubes: List<Tube> = [
    Tube { ..rules.down_tube, code },
    Tube { ..rules.down_tube, id: 2, name: "Sound", code: "0/90" },
  ]
  tab = open_tab("/")
  open_file(tab, json.encode(Frame { ..samples.starting_frame, tubes }))
  tab.click("Replace")

  // It's read from the file, and then from the browser's storage.
  for _ in 0..2 {
    expect tab.value("Layup code") == code and tab.texts(css(".is-marked")) == [underlined]
    expect tab.is_visible("Mend the code to see this tube.") and widths_in(tab) == []
    tab.click("Sound")
    expect widths_in(tab) == ["137.4 mm", "138.2 mm"]
    tab.click("Down tube")
    tab.reload()
  }
}

test "a file whose taper doesn't fit still opens, and only that tube has no list" {
  set_time_limit(120s)
  first = open_tab("/")
  tubes: List<Tube> = [
    Tube { ..rules.head_tube, code: "0" },
    Tube { ..rules.stay, id: 2, code: "0" },
  ]
  store_frame(first, tubes)
  type_and_leave(first, "Length, mm", "100")

  second = open_tab("/", browser: "laptop")
  open_file(second, saved_file(first))
  second.click("Replace")
  expect taper_in(second) == ["44", "40", "120"] and second.count(css(".cutting")) == 0
  expect second.has_text(css(".misfit"), "The taper is off the tube.")
  second.click("Stay")
  expect taper_in(second) == ["16", "", ""] and second.count(css(".misfit")) == 0
  expect widths_of(second, 1) == ["99.7 mm at 0", "55.7 mm at 400"]
}

fn taper_in(tab: BrowserTab) -> List<Text> {
  ["End ⌀, mm", "Taper from, mm", "Taper to, mm"].map(field => tab.value(field))
}

// This is what the page saved before it had tapers.
const older_file = `{"tubes":[{"id":1,"name":"Old","code":"0/90","length":620,"mandrel":42.000,`
  + `"overlap":5,"most_ending":2,"ending_within":5}],"materials":[{"code":"SM","name":"Carbon",`
  + `"thickness":0.125,"grams_per_square_meter":195,"along":130.00,"across":9.00,"shear":4.50,`
  + `"poisson":0.300}]}`

test "an older file or saved frame opens as a straight tube, which equal diameters leave straight" {
  set_time_limit(120s)
  tab = open_tab("/")
  if each(true, false) {
    open_file(tab, older_file)
    tab.click("Replace")
  } else {
    store_text(tab, older_file)
    tab.reload()
  }

  expect tubes_in(tab) == ["Old"] and taper_in(tab) == ["", "", ""]
  expect widths_in(tab) == ["137.4 mm", "138.2 mm"]
  before = tab.texts(css(".results"))
  for (field, text) in [("End ⌀, mm", "42"), ("Taper from, mm", "500"), ("Taper to, mm", "100")] {
    type_and_leave(tab, field, text)
  }

  expect tab.texts(css(".results")) == before and tab.count(css(".misfit, .out-of-date")) == 0
}

test "a file keeps a trim, and is refused if that's out of range" {
  set_time_limit(120s)
  file = saved_file(open_on(rules.trimmed_down_tube, "0"))
  tab = open_tab("/", browser: "laptop")
  open_file(tab, file.replace(`"trim":20`, `"trim":101`))
  expect tab.is_visible("That isn't a frame that was saved from this page.")
  open_file(tab, file)
  tab.click("Replace")
  expect tab.value("Trim, mm") == "20"
}

test "a file or a saved frame from before trims opens with none" {
  set_time_limit(120s)
  no_taper = `"end_diameter":null,"taper_from":null,"taper_to":null,`
  text = each(older_file, older_file.replace(`"overlap"`, no_taper + `"overlap"`))
  tab = open_on(rules.trimmed_down_tube, "0")
  if each(true, false) {
    open_file(tab, text)
    tab.click("Replace")
  } else {
    store_text(tab, text)
    tab.reload()
  }

  expect tab.value("Trim, mm") == "0"
  expect cuts_in(tab) == [
    "1 | 0° | SM Carbon | 0–620 mm | 620 mm | 137.4 mm",
    "2 | 90° | SM Carbon | 0–620 mm | 620 mm | 138.2 mm",
  ]
  expect tab.texts(css(".usage li")) == ["SM 2 pieces, 0.171 m²"]
  expect tab.texts(css(".cutting .footnote")) == [
    "A width is one wrap at the thickest place under the ply, on the 42 mm mandrel, with 5 mm of overlap.",
  ]
}

test "a file's unknown field is ignored, so a misspelled trim is 0" {
  tab = open_on(rules.trimmed_down_tube, "0")
  open_file(tab, saved_file(tab).replace(`"trim":20`, `"Trim": 33`))
  tab.click("Replace")
  expect tab.value("Trim, mm") == "0"
}
