// Which results the page shows for the open tube, and why they're marked if they're out of date.
import ./rules/reader { Problem }
import ./rules/report { Report }
import ./rules/tube { Tube }
import ./sizes
import ./workshop

live outcome = report.of(workshop.tube, workshop.materials)

pub live mistake: Problem? = if @outcome is :unreadable(found) { found } else { none }

// There's a report for the tube as it's saved if its code can be read and its taper fits. Plies are
// picked from this one, and a download is made from it.
pub live for_saved_tube: Report? = if @outcome is :read(found) { found } else { none }

// The layup's faults are the same on any mandrel, so they're found on a straight one while the
// taper doesn't fit.
pub live for_faults: Report? = if @outcome is :misfit(_) {
  report_on(Tube { ..workshop.tube, end_diameter: none })
} else {
  @for_saved_tube
}

// While the saved taper doesn't fit, this is for the sizes that are being typed. If the results
// waited until the field was left, a click on Download CSV would only leave it.
live for_mended_taper: Report? = if @outcome is :misfit(_) {
  report_on(sizes.typed_tube)
} else {
  none
}

fn report_on(other: Tube) -> Report? {
  if report.of(other, workshop.materials) is :read(found) { found } else { none }
}

// Most codes can't be read halfway through a word, so the last results stay up meanwhile. Those for
// a mended taper can replace them, but don't appear if there are none, as that would move a phone's
// fields.
pub live shown: Report? = if @for_saved_tube is none and @has_last_shown {
  @for_mended_taper else @last_shown
} else {
  @for_saved_tube
}

var last_shown: Report? = none

// This is a value of its own, so that `shown` isn't worked out again each time that it's kept.
live has_last_shown = @last_shown?.tube.id == workshop.tube.id

// Opening another tube drops the last one's results, since a removed tube's id is given out again.
task keep_shown {
  restart on @for_saved_tube, @for_mended_taper, workshop.tube.id

  @last_shown = @shown
}

// A new frame may have the old one's ids, so results mustn't be kept from before it.
pub fn forget() { @last_shown = none }

// Any save by another tab may be of a new frame, so results that are out of date are dropped.
pub fn hear_other_tab() { @last_shown = @for_saved_tube }

// What's written on the results if they're out of date, or in their place if there are none.
pub live mark: Text? = if @shown is none {
  "{next_step()} to see this tube."
} else if sizes.refused is some(setting) {
  "Out of date. Mend the field “{setting.label}”."
} else if sizes.misfit is not none {
  "Out of date. Mend the taper."
} else if @for_saved_tube is none and @for_mended_taper is none {
  "Out of date. This is the last layup that could be read."
} else {
  none
}

fn next_step() -> Str {
  if @mistake is not none { return "Mend the code" }

  // A taper that has been mended isn't saved until its field is left.
  if sizes.misfit is none { "Leave the field" } else { "Mend the taper" }
}

// Results that aren't marked are for the open tube's code and materials, and for its saved sizes or
// the newer ones that are being typed. Every page test checks this after every event.
tested claim if @shown is some(shown) and @mark is none {
  (shown.tube == workshop.tube or shown.tube == sizes.typed_tube)
    and every ply in shown.plies { workshop.materials.has(ply.material) }
}
