// What was typed for a frame or a text that has since been replaced mustn't get into the new one.
import json
import test_tabs { BrowserTab, open_tab }
import ./helpers { mark_in, open_file, pick_from_menu, widths_in }
import ./rules/frame { Frame }
import ./rules/samples { starting_frame }
import ./rules/tube { Tube }

with test_tabs

const down_tube = starting_frame.tubes[0]

const seat_frame = Frame {
  ..starting_frame,
  tubes: [Tube { ..down_tube, name: "Seat tube", code: "±45/0" }] + starting_frame.tubes[1..],
}

// The samples are brought back from the menu, and any other frame is opened as a file.
fn offer(tab: BrowserTab, replacement: Frame, answer: Str) {
  if replacement == starting_frame {
    pick_from_menu(tab, "Go back to the samples")
  } else {
    open_file(tab, json.encode(replacement))
  }

  tab.click(answer)
}

// The samples, with the down tube's last line, "TW 0", just deleted.
fn open_without_last_line() -> BrowserTab {
  tab = open_tab("/")
  tab.press_in("Layup code", "ctrl+end")
  for _ in 0..5 { tab.press("shift+left") }
  tab.press("backspace")
  expect "{tab.value("Layup code")}\nTW 0" == down_tube.code
  tab
}

fn undo_leaves(tab: BrowserTab, code: Str) -> Bool {
  tab.press("ctrl+z")
  if tab.value("Layup code") != code { return false }
  tab.click("Layup code")
  tab.press("ctrl+z")
  if tab.value("Layup code") != code { return false }
  tab.reload()
  tab.value("Layup code") == code
}

test "the editor's undo ends when a file is opened" {
  tab = open_without_last_line()
  offer(tab, seat_frame, "Replace")
  expect undo_leaves(tab, "±45/0")
  expect widths_in(tab) == ["137.4 mm", "138.2 mm", "139.0 mm"]
}

test "it ends when the samples are brought back" {
  tab = open_without_last_line()
  offer(tab, starting_frame, "Replace")
  expect undo_leaves(tab, down_tube.code)
}

test "it ends when another tab rewrites the code, and the editor keeps the focus" {
  set_time_limit(120s)
  (first, second) = (open_without_last_line(), open_tab("/"))
  second.type("Layup code", "±45/0")
  expect first.is_focused("Layup code") and undo_leaves(first, "±45/0")
}

test "otherwise it brings the line back, even after Cancel or another tab's other changes" {
  set_time_limit(120s)
  (first, second) = (open_without_last_line(), open_tab("/"))
  if each(false, true) {
    offer(first, seat_frame, "Cancel")
    second.type("Name", "Renamed")
    second.click("Top tube")
    second.type("Layup code", "90")
  }

  first.press_in("Layup code", "ctrl+z")
  first.reload()
  expect first.value("Layup code") == down_tube.code
}

test "replacing the frame drops a refused trim, and Cancel keeps it" {
  set_time_limit(120s)
  replacement = each(seat_frame, starting_frame)
  tab = open_tab("/")
  tab.type("Trim, mm", "101")
  offer(tab, replacement, "Cancel")
  expect tab.value("Trim, mm") == "101"
  expect mark_in(tab) == ["Out of date. Mend the field “Trim, mm”."]

  offer(tab, replacement, "Replace")
  expect tab.value("Trim, mm") == "0" and mark_in(tab) == [] and widths_in(tab)[0] == "137.4 mm"
}
