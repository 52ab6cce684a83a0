// Whenever results that are out of date are in view, so are the words that say so.
import test_tabs { BoundingBox, BrowserTab, css, open_tab, wait }
import ./helpers { cuts_in, is_inside, mark_in, open_on, type_and_leave }
import ./rules/helpers as rules
import ./rules/tube { Tube }

with test_tabs

type Cause = patch_off_the_tube | refused_trim | misfit

fn put_out_of_date(tab: BrowserTab, cause: Cause) {
  match cause {
    :patch_off_the_tube => {
      type_and_leave(tab, "Length, mm", "350")
      type_and_leave(tab, "Mandrel ⌀, mm", "30")
    }
    :refused_trim => type_and_leave(tab, "Trim, mm", "101")
    :misfit => type_and_leave(tab, "End ⌀, mm", "300")
  }
}

// The part of the window that's under the top bar.
fn view_of(tab: BrowserTab, size: (Int, Int)) -> BoundingBox {
  bar = tab.bounding_box(css(".top-bar"))
  top = max(bar.y + bar.height, 0.0)
  BoundingBox { x: 0.0, y: top, width: F64(size.0), height: F64(size.1) - top }
}

// Scrolls until the target's top is at `y` in the window, or as near as it goes.
fn scroll(tab: BrowserTab, target: Str, y: F64) {
  // The wheel's own element is brought into view first, so that has to come before measuring.
  tab.scroll_by(css(".preview"), 0.0, 0.0)
  tab.scroll_by(css(".preview"), 0.0, tab.bounding_box(target).y - y)
}

fn shows_the_mark(tab: BrowserTab, size: (Int, Int)) -> Bool {
  tab.has_text(css(".out-of-date"), "Out of date.")
    and is_inside(tab.bounding_box(css(".out-of-date")), view_of(tab, size))
}

test "the mark is in the window at the list's first row, at its last, and at the zones' table" {
  set_time_limit(120s)
  size = each((1366, 700), (390, 800))
  tab = open_tab("/")
  tab.resize(size.0, size.1)
  put_out_of_date(tab, each(Cause.all))
  for part in [".cutting tbody tr:first-child", ".cutting tbody tr:last-child", ".zones tbody"] {
    scroll(tab, css(part), 300.0)
    expect tab.bounding_box(css(part)).overlaps(view_of(tab, size))
    expect shows_the_mark(tab, size)
  }
}

test "it goes once the patch is back on the tube, and the list is for the new sizes" {
  tab = open_tab("/")
  put_out_of_date(tab, :patch_off_the_tube)
  tab.type("Layup code", tab.value("Layup code").replace("370", "300"))
  expect mark_in(tab) == [] and cuts_in(tab)[0].ends_with("| 350 mm | 99.7 mm")
}

// Places for the top of results this tall, from below the window to above it. They include those
// where just the first or the last few pixels show.
fn places_to_try(height: F64, window_height: F64) -> List<F64> {
  entering = [-60.0, 3.0, 20.0, 60.0].map(shown => window_height - shown)
  leaving = [60.0, 20.0, 3.0, -20.0, -60.0].map(shown => shown - height)
  entering + List.filled_by(5, i => -height * F64(i) / 5.0) + leaving
}

test "wherever any window is scrolled to, results aren't in view without the mark, which covers no control" {
  set_time_limit(120s)
  size = each((320, 300), (390, 400), (959, 400), (960, 200), (1920, 1080))
  tab = open_tab("/")
  tab.resize(size.0, size.1)

  // These have the longest words.
  if each(true, false) {
    type_and_leave(tab, "Taper from, mm", "x")
  } else {
    tab.type("Layup code", "[")
  }

  var times_in_view = 0
  for y in places_to_try(tab.bounding_box(css(".results")).height, F64(size.1)) {
    scroll(tab, css(".results"), y)
    if tab.bounding_box(css(".results")).overlaps(view_of(tab, size)) {
      expect shows_the_mark(tab, size)
      times_in_view += 1
    }

    mark = tab.bounding_box(css(".out-of-date"))
    controls = tab.bounding_boxes(css(".bench :is(label, textarea, button, summary), .top-bar"))
    expect not controls.any(control => control.overlaps(mark))
  }

  expect times_in_view >= 11
}

test "the mark moves nothing as it comes and goes, in two columns or in one, scrolled or not" {
  set_time_limit(120s)
  (width, is_scrolled) = each((1280, false), (390, false), (1366, true), (320, true))
  tab = open_tab("/")
  tab.resize(width, 700)
  if is_scrolled { scroll(tab, css(".zones"), 0.0) }
  tab.focus("Mandrel ⌀, mm")
  parts = css(".results > *, .cutting button, .layup, .tube-name")
  places = tab.bounding_boxes(parts)
  tab.type("Mandrel ⌀, mm", "31,750")
  expect mark_in(tab).size == 1 and tab.bounding_boxes(parts) == places

  // By now the results have turned gray.
  wait(1s)
  expect mark_in(tab).size == 1 and tab.bounding_boxes(parts) == places
  tab.type("Mandrel ⌀, mm", "31,75")
  expect mark_in(tab) == [] and tab.bounding_boxes(parts) == places
}

test "on a phone, the mark doesn't cover the fields of a taper that has to be mended" {
  tab = open_on(Tube { ..rules.head_tube, taper_to: 89 }, "0")
  tab.resize(390, 800)
  tab.reload()
  mark = tab.bounding_box(css(".out-of-date"))
  expect mark.y + mark.height <= tab.bounding_box(css(".fields")).y
}
