// Which ply and which zone the builder is looking at.
import ./results
import ./rules/cutting { Cut }
import ./rules/ply { Ply, Span }
import ./rules/report { ZoneReport }
import ./workshop

// The id of the highlight on the picked ply's code.
pub const found_id = "found"

var picked: Size? = none

// A zone is remembered by a place in it, since an edit can rename the zones.
var place = 0

pub live zone: ZoneReport? = results.shown?.zones.last_where(it => it.extent.from <= @place)

pub live cut: Cut? = if @picked is some(index) {
  results.for_saved_tube?.cuts.get(index)
} else {
  none
}

task start_afresh {
  restart on workshop.tube.id

  (@picked, @place) = (none, 0)
}

pub fn is_picked(index: Int) -> Bool { @cut?.number == index + 1 }

// Plies are dimmed unless they come from the same code as the picked one.
pub fn is_dimmed(ply: Ply) -> Bool { @cut is some(chosen) and chosen.ply.code != ply.code }

pub fn is_open(zone: ZoneReport) -> Bool { @zone?.name == zone.name }

pub fn open_zone_at(position: Int) { @place = position }

pub fn clear() { @picked = none }

pub fn pick_ply(index: Size) {
  @picked = index
  show_picked()

  // On a narrow screen, this would scroll away from the ply that was tapped.
  if Window.matches_media("(min-width: 60rem)") { Window.scroll_into_view(found_id) }
}

// Picks the next ply outward or inward, and stops at the last.
pub fn step(by: Int) {
  count = results.for_saved_tube?.plies.size else 0
  if count == 0 { return }
  pick_ply(if @cut is some(chosen) { (chosen.number - 1 + by).clamp(0, count - 1) } else { 0 })
}

// Picks the first ply that's written at this byte of the code, unless the picked one is.
pub fn pick_code(offset: Int) {
  if @cut is some(chosen) and is_written_at(chosen.ply, offset) { return }
  @picked = results.for_saved_tube?.plies.find_where(ply => is_written_at(ply, offset))
  show_picked()
}

fn is_written_at(ply: Ply, offset: Int) -> Bool {
  spans_of(ply).any(span => span.start <= offset <= span.end)
}

// Opens the nearest zone that has the picked ply.
fn show_picked() {
  extent = @cut?.ply.extent else return
  @place = @place.clamp(extent.from, extent.to - 1)
}

pub fn spans_of(ply: Ply) -> List<Span> {
  if ply.patch_code is some(patch) { [ply.code, patch] } else { [ply.code] }
}
