// What was typed for a frame or a text that has since been replaced mustn't get into the new one.
import json
import test_tabs { BrowserTab, css, open_tab }
import ./helpers { mark_in, open_file, open_on, pick_from_menu, store_frame, widths_in }
import ./rules/frame { Frame }
import ./rules/helpers as rules
import ./rules/samples { starting_frame }
import ./rules/tube { Tube }
import ./sizes { Setting }

with test_tabs

const seat_frame = Frame {
  ..starting_frame,
  tubes: [Tube { ..rules.down_tube, name: "Seat tube", code: "±45/0" }] + starting_frame.tubes[1..],
}

// The samples are brought back from the menu, and any other frame is opened as a file.
fn offer(tab: BrowserTab, replacement: Frame, answer: Str) {
  if replacement == starting_frame {
    pick_from_menu(tab, "Go back to the samples")
  } else {
    open_file(tab, json.encode(replacement))
  }

  tab.click(answer)
}

// The samples, with the down tube's last line, "TW 0", just deleted.
fn open_without_last_line() -> BrowserTab {
  tab = open_tab("/")
  tab.press_in("Layup code", "ctrl+end")
  for _ in 0..5 { tab.press("shift+left") }
  tab.press("backspace")
  expect "{tab.value("Layup code")}\nTW 0" == rules.down_tube.code
  tab
}

fn undo_leaves(tab: BrowserTab, code: Str) -> Bool {
  tab.press("ctrl+z")
  if tab.value("Layup code") != code { return false }
  tab.click("Layup code")
  tab.press("ctrl+z")
  if tab.value("Layup code") != code { return false }
  tab.reload()
  tab.value("Layup code") == code
}

test "the editor's undo ends when a file is opened" {
  tab = open_without_last_line()
  offer(tab, seat_frame, "Replace")
  expect undo_leaves(tab, "±45/0")
  expect widths_in(tab) == ["137.4 mm", "138.2 mm", "139.0 mm"]
}

test "it ends when the samples are brought back" {
  tab = open_without_last_line()
  offer(tab, starting_frame, "Replace")
  expect undo_leaves(tab, rules.down_tube.code)
}

test "it ends when another tab rewrites the code, and the editor keeps the focus" {
  set_time_limit(120s)
  (first, second) = (open_without_last_line(), open_tab("/"))
  second.type("Layup code", "±45/0")
  expect first.is_focused("Layup code") and undo_leaves(first, "±45/0")
}

test "otherwise it brings the line back, even after Cancel or another tab's other changes" {
  set_time_limit(120s)
  (first, second) = (open_without_last_line(), open_tab("/"))
  if each(false, true) {
    offer(first, seat_frame, "Cancel")
    second.type("Name", "Renamed")
    second.click("Top tube")
    second.type("Layup code", "90")
  }

  first.press_in("Layup code", "ctrl+z")
  first.reload()
  expect first.value("Layup code") == rules.down_tube.code
}

test "replacing the frame drops a refused trim, and Cancel keeps it" {
  set_time_limit(120s)
  replacement = each(seat_frame, starting_frame)
  tab = open_tab("/")
  tab.type("Trim, mm", "101")
  offer(tab, replacement, "Cancel")
  expect tab.value("Trim, mm") == "101"
  expect mark_in(tab) == ["Out of date. Mend the field “Trim, mm”."]

  offer(tab, replacement, "Replace")
  expect tab.value("Trim, mm") == "0" and mark_in(tab) == [] and widths_in(tab)[0] == "137.4 mm"
}

const all_fields: List<Text> =
  ["Layup code", "Name"] + Setting.all.map(setting => Text(setting.label))

// Each way that the page holds on to something that isn't in the saved frame.
type Leftover =
  | undo
  | redo
  | refused_sizes
  | unsaved_size
  | open_form
  | removed_tube
  | removed_material

fn leave_behind(tab: BrowserTab, leftover: Leftover) {
  match leftover {
    :undo => for field in all_fields { delete_text(tab, field) }
    :redo => {
      tab.press_in("Layup code", "enter")
      tab.press("9")
      tab.press("ctrl+z")
    }
    :refused_sizes => for setting in Setting.all { tab.type(setting.label, "x") }
    :unsaved_size => tab.type("Overlap, mm", "7")
    :open_form => {
      tab.click("Edit SM")
      tab.type("Thickness, mm", "0.3")
    }
    :removed_tube => pick_from_menu(tab, "Remove this tube")
    :removed_material => {
      tab.click("Edit GL")
      tab.click("Remove")
    }
  }
}

fn delete_text(tab: BrowserTab, field: Str) {
  tab.press_in(field, "ctrl+a")
  tab.press("backspace")
}

// Presses whatever is on offer that could bring something back.
fn try_to_bring_back(tab: BrowserTab) {
  for button in ["Save", "Undo"] {
    if tab.count(css("button", text: button)) > 0 { tab.click(button) }
  }

  tab.press("ctrl+shift+z")
  for field in all_fields { tab.press_in(field, "ctrl+z") }
  tab.press("tab")
}

fn texts_in(tab: BrowserTab) -> List<Text> { all_fields.map(field => tab.value(field)) }

// Whether the fields show this frame, as they do after a reload, and nothing changes them or it.
fn holds_just(tab: BrowserTab, expected: Frame) -> Bool {
  shown = texts_in(tab)
  try_to_bring_back(tab)
  if texts_in(tab) != shown or mark_in(tab) != [] { return false }
  tab.reload()
  texts_in(tab) == shown and tab.stored(:local, "frame") == json.encode(expected)
}

// It has the samples' ids and sizes, so neither shows that it's another frame.
const lookalike = Frame { ..seat_frame, materials: starting_frame.materials[..3] }

test "whatever was left from a frame, in whichever tab, the one that replaces it is untouched" {
  set_time_limit(120s)
  leftover = each(Leftover.all)
  (tab, other) = (open_tab("/"), open_tab("/"))
  leave_behind(tab, leftover)

  // A form covers its own tab's menu.
  is_here = leftover != :open_form and each(true, false)
  offer(if is_here { tab } else { other }, lookalike, "Replace")
  expect holds_just(tab, lookalike)
}

test "nor does undo change any field whose text another tab has rewritten" {
  set_time_limit(120s)
  tapered = Tube { ..rules.down_tube, code: "0", end_diameter: 44, taper_from: 10, taper_to: 90 }
  rewritten = Frame {
    ..starting_frame,
    tubes: [
      Tube {
        id: 1,
        name: "Fork",
        code: "90",
        length: 300,
        mandrel: 28,
        end_diameter: 30,
        taper_from: 20,
        taper_to: 200,
        overlap: 6,
        trim: 7,
        most_ending: 8,
        ending_within: 9,
      },
    ],
  }

  tab = open_on(tapered, tapered.code)
  for field in all_fields { delete_text(tab, field) }
  store_frame(tab, rewritten.tubes)
  expect tab.is_focused("Within, mm")
  expect holds_just(tab, rewritten)
}
