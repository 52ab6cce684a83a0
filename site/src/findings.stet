// Puts a layup's faults into words, and finds the code that causes them.
import ./rules/crowding { Place }
import ./rules/ply { Span }
import ./rules/report { Report, ZoneReport }
import ./words

pub type Kind = crowded | unbalanced | bare

// `at` is where it starts on the tube, and `ply` is the index of the ply to look at first.
pub data Finding { kind: Kind, text: Text, at: Int, ply: Size? = none }

pub fn of(report: Report) -> List<Finding> {
  if report.plies.is_empty() { return [] }
  report.crowded.map(place => crowded(place, report))
    + report.zones.filter_map(zone => in_zone(zone, report))
}

// The patches to underline, each of them once.
pub fn crowded_code(report: Report) -> List<Span> {
  var spans = List<Span>()
  for ply in report.plies {
    patch = ply.patch_code else continue
    is_crowded = report.crowded.any(place => crowding.ends_in(ply, place, report.tube))
    if is_crowded and not spans.has(patch) { spans.push(patch) }
  }

  spans
}

pub fn count_ending(place: Place, report: Report) -> Int {
  report.plies.count(ply => crowding.ends_in(ply, place, report.tube))
}

fn crowded(place: Place, report: Report) -> Finding {
  stretch = if place.from == place.to { "{place.from}" } else { "{place.from}–{place.to}" }
  Finding {
    kind: :crowded,
    text: "{count_ending(place, report)} plies end together at {stretch} mm.",
    at: place.from,
    ply: report.plies.find_where(ply => crowding.ends_in(ply, place, report.tube)),
  }
}

fn in_zone(zone: ZoneReport, report: Report) -> Finding? {
  place = "Zone {zone.name} ({words.extent(zone.extent)} mm)"
  if zone.balance == :bare {
    return Finding { kind: :bare, text: "{place} has no plies.", at: zone.extent.from }
  }

  first = try zone.unpartnered.first()
  others = zone.unpartnered.size - 1
  lack = if others == 0 { "has" } else { "and {others.with_noun("other", "others")} have" }
  culprit = "Ply {first + 1} ({words.kind(report.plies[first])})"
  Finding {
    kind: :unbalanced,
    text: "{place} is unbalanced. {culprit} {lack} no partner.",
    at: zone.extent.from,
    ply: first,
  }
}
