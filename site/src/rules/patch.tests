import ./helpers { mistake_in, plies_of, problem_in, report_for, test_tube }
import ./ply { Span }
import ./tube { Tube }

fn extents(code: Str) -> Text {
  plies_of(code).map(ply => "{ply.extent.from}..{ply.extent.to}").join(" ")
}

test "a patch cuts short only the ply or the group that it follows" {
  expect extents("0/±45 @10..90/0") == "0..600 10..90 10..90 0..600"
  expect extents("[0/90 @0..50]s") == "0..600 0..50 0..50 0..600"
}

test "a place can be measured from the middle or the far end" {
  expect extents("0 @end-80..end/0 @mid - 25..mid+40") == "520..600 275..340"
}

test "on a tube of odd length, mid is rounded down" {
  report =
    report_for("0 @0..mid/0 @mid..end/0 @mid-1..mid+1", tube: Tube { ..test_tube, length: 601 })
  expect report.plies.map(ply => (ply.extent.from, ply.extent.to))
    == [(0, 300), (300, 601), (299, 301)]
}

test "a step moves each edge that isn't at an end of the tube" {
  expect extents("0x3 @0..120 step 15") == "0..120 0..105 0..90"
  expect extents("0x3 @500..end step 15") == "500..600 515..600 530..600"
  expect extents("0x2 @200..300 step 10") == "200..300 210..290"
  expect extents("0x2 @200..300 step -10") == "200..300 190..310"
}

test "an edge that's a millimeter from an end is still stepped" {
  expect extents("0x2 @1..599 step 10") == "1..599 11..589"
  expect extents("0x2 @1..599 step -1") == "1..599 0..600"
}

test "plies can be stepped in pairs" {
  expect extents("[±45]2 @0..120 step 20 per 2") == "0..120 0..120 0..100 0..100"
}

test "a patch that can't be laid is explained" {
  expect problem_in("0 @0..601") == "601 → That's off the tube, which runs from 0 to 600 mm."
  expect problem_in("0 @end-601..5").starts_with("end-601 → That's off the tube")
  expect problem_in("0 @50..50") == "50..50 → A patch has to end after it starts."
  expect problem_in("0 @0-50") == "- → Expected two dots, as in @0..120."
  expect problem_in("0 @0..") == ".. → Expected a place on the tube, such as 120, mid or end-80."
  expect problem_in("[0/45 @0..9] @0..50") == "@0..50 → This patch has another one inside it."
  expect problem_in("0x3 @0..20 step 10")
    == "@0..20 step 10 → These steps leave nothing of its ply 3."
  expect problem_in("0x2 @5..20 step -6")
    == "@5..20 step -6 → These steps run off the tube at its ply 2."
  expect problem_in("0x2 @0..20 step 5 per 0") == "0 → A step needs 1 or more plies."
  expect problem_in("0 @0..20 SM 45") == "SM → Expected / or a new line before this."
  expect problem_in("0x2 step 5").starts_with("step → Only a patch can be stepped")
  expect problem_in("0 @0..20 x2").starts_with("x2 → Write a repeat or a mirror before the @")
}

test "a second step is told that there's only one, and a mirror is told to go before the @" {
  expect problem_in("0x3 @0..90 step 10 step 5") == "step → A patch has only one step."
  expect mistake_in("0x3 @0..90 step 10 step 5")?.code == Span { start: 19, end: 23 }
  expect problem_in("0 @0..90 s").starts_with("s → Write a repeat or a mirror before the @")
}
