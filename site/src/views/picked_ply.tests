import test_tabs { css }
import ../helpers { open_on, open_with, store_frame }
import ../rules/helpers as rules
import ../rules/tube { Tube }

with test_tabs

test "the picked ply is described, with the code on each side of its own" {
  tab = open_with("0\n[±10/±20/±30/±40/HM 15/90/90/90/90/90] @20..120")
  tab.click("Ply 10")

  // It's wrapped over nine plies, at 44.35 mm.
  expect tab.texts(css(".picked-ply p")) == ["Ply 10: +15° HM at 20–120 mm, cut 100 × 144.4 mm"]
  expect tab.texts(css(".picked-ply code")) == ["…20/±30/±40/HM 15/90/90/90/90/9…"]
  expect tab.texts(css(".picked-ply mark")) == ["15"]
}

test "its button puts the caret just after its code" {
  tab = open_with("±45\n30/90")
  tab.click("Ply 3")
  tab.click("Edit on line 2")
  expect tab.is_focused("Layup code")
  tab.press("s")
  expect tab.value("Layup code") == "±45\n30s/90"
}

test "a tapered piece is described with all its widths, and picking it doesn't move the section" {
  tab = open_on(rules.head_tube, "0/0 @30..end")
  tab.resize(each(1280, 800, 390), 800)
  height = tab.bounding_box(css(".picked-ply")).height
  tab.click("Ply 2")
  expect tab.has_text(css(".picked-ply p"), "Ply 2: 0° SM at 30–160 mm, cut 130 mm long")
  expect tab.texts(css(".picked-ply .widths span"))
    == ["113.0 mm at 0", "113.0 mm at 10", "144.5 mm at 90", "144.5 mm at 130"]
  expect tab.bounding_box(css(".picked-ply")).height == height
}

test "a picked ply is placed on the finished tube, and cut with its trim" {
  tab = open_on(rules.trimmed_down_tube, "0/90")
  tab.click("Ply 2")
  expect tab.texts(css(".picked-ply p")) == ["Ply 2: 90° SM at 0–620 mm, cut 660 × 138.2 mm"]

  store_frame(tab, [Tube { ..rules.head_tube, trim: 15, code: "0/90 @0..40" }])
  expect tab.has_text(css(".picked-ply p"), "Ply 2: 90° SM at 0–40 mm, cut 55 mm long")
  expect tab.texts(css(".picked-ply .widths span")) == ["113.0 mm at 0", "113.0 mm at 55"]
}
