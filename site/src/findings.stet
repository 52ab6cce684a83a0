// Puts a layup's faults into words, and finds the code that causes them.
import ./rules/crowding { Place }
import ./rules/ply { Ply, Span }
import ./rules/report { Report, ZoneReport }
import ./words

pub type Kind = crowded | unbalanced | bare

// `at` is where it starts on the tube, and `ply` is the index of the ply to look at first.
pub data Finding { kind: Kind, text: Text, at: Int, ply: Size? = none }

pub fn of(report: Report) -> List<Finding> {
  // With no findings, the page says that every zone is balanced and no edge is crowded.
  claim if not report.plies.is_empty() {
    result.is_empty()
      == (report.crowded.is_empty() and every zone in report.zones { zone.balance == :balanced })
  }

  // Each fault is listed once, with where it starts.
  claim if not report.plies.is_empty() {
    result.map(finding => finding.at)
      == report.crowded.map(place => place.from)
        + report.zones.filter(zone => zone.balance != :balanced).map(zone => Int(zone.extent.from))
  }

  if report.plies.is_empty() { return [] }
  report.crowded.map(place => crowded(place, report))
    + report.zones.filter_map(zone => in_zone(zone, report))
}

// The patches to underline, each of them once.
pub fn crowded_code(report: Report) -> List<Span> {
  claim every ply in report.plies {
    if ends_in_a_crowd(ply, report) { ply.patch_code is some(patch) and result.has(patch) }
  }

  claim every span in result {
    any ply in report.plies { ply.patch_code == span and ends_in_a_crowd(ply, report) }
  }

  var spans = List<Span>()
  for ply in report.plies {
    patch = ply.patch_code else continue
    is_crowded = report.crowded.any(place => crowding.ends_in(ply, place, report.tube))
    if is_crowded and not spans.has(patch) { spans.push(patch) }
  }

  spans
}

spec fn ends_in_a_crowd(ply: Ply, report: Report) -> Bool {
  any place in report.crowded { has_edge_in(ply, place) }
}

spec fn has_edge_in(ply: Ply, place: Place) -> Bool {
  place.from <= ply.extent.from <= place.to or place.from <= ply.extent.to <= place.to
}

pub fn count_ending(place: Place, report: Report) -> Int {
  claim if report.crowded.has(place) {
    result == report.plies.count(ply => has_edge_in(ply, place))
  }

  report.plies.count(ply => crowding.ends_in(ply, place, report.tube))
}

fn crowded(place: Place, report: Report) -> Finding {
  stretch = if place.from == place.to { "{place.from}" } else { "{place.from}–{place.to}" }
  Finding {
    kind: :crowded,
    text: "{count_ending(place, report)} plies end together at {stretch} mm.",
    at: place.from,
    ply: report.plies.find_where(ply => crowding.ends_in(ply, place, report.tube)),
  }
}

fn in_zone(zone: ZoneReport, report: Report) -> Finding? {
  place = "Zone {zone.name} ({words.extent(zone.extent)} mm)"
  if zone.balance == :bare {
    return Finding { kind: :bare, text: "{place} has no plies.", at: zone.extent.from }
  }

  first = try zone.unpartnered.first()
  others = zone.unpartnered.size - 1
  lack = if others == 0 { "has" } else { "and {others.with_noun("other", "others")} have" }
  culprit = "Ply {first + 1} ({words.kind(report.plies[first])})"
  Finding {
    kind: :unbalanced,
    text: "{place} is unbalanced. {culprit} {lack} no partner.",
    at: zone.extent.from,
    ply: first,
  }
}
