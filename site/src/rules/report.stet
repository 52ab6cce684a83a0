// All that the page shows about a tube, worked out from its code.
import ./balance { Balance }
import ./crowding { Place }
import ./cutting { Cut }
import ./mandrel { Mandrel, Misfit }
import ./material { Material }
import ./notation
import ./ply { Extent, Ply }
import ./reader { Problem }
import ./stack { Stack }
import ./stiffness { Stiffness }
import ./tube { ShortLength, Tube }
import ./weight
import ./zones { Zone }

// The rules are claims on the type, so they hold of any report that a view is given, whichever code
// made it.
pub type Report {
  pub readonly tube: Tube,
  pub readonly mandrel: Mandrel,
  pub readonly plies: List<Ply>,
  pub readonly zones: List<ZoneReport>,
  pub readonly cuts: List<Cut>,
  pub readonly crowded: List<Place>,
}
  claim mandrel.fits(@tube) and mandrel.is_shape_of(@mandrel, @tube)
  claim every ply in @plies { notation.lies_on(ply, Extent { from: 0, to: @tube.length }) }
  claim @cuts.map(cut => cut.ply) == @plies
  claim cutting.lists_once(@cuts, @plies)
  claim every cut in @cuts { cutting.is_laid_for_trim(cut, @tube) }
  claim every cut in @cuts { cutting.are_marked_out(cut, @mandrel) }
  claim cutting.are_wide_enough(@cuts, @plies, @mandrel, @tube)
  claim cutting.waste_nothing(@cuts, @plies, @mandrel, @tube)
  claim zones.cover(@zones.map(zone => zone.extent), @tube.length)
  claim every zone in @zones { zones.is_wall_along(zone.wall, zone.extent, @plies) }
  claim every zone in @zones { zones.stops_at_an_edge(zone.extent, @plies, @tube.length) }
  claim every zone in @zones {
    zone.unpartnered == balance.left_over_at(@plies, zone.extent.from)
  }
  claim crowding.miss_nothing(@crowded, @plies, @tube)
  claim crowding.raise_no_false_alarm(@crowded, @plies, @tube)
  claim crowding.are_apart(@crowded)

  // A zone is only called balanced if its slanted plies pair off, at every millimeter of it.
  claim every zone in @zones {
    if zone.balance == :balanced {
      every at in zone.extent.from..zone.extent.to {
        balance.all_pair_off(@plies.filter(ply => ply.extent.from <= at and at < ply.extent.to))
      }
    }
  }

pub type ZoneReport {
  pub readonly key name: Text,
  pub readonly extent: Extent,
  pub readonly wall: List<Ply>,
  pub readonly balance: Balance,
  // These are indexes into the whole tube's plies.
  pub readonly unpartnered: List<Size>,
  pub readonly grams: F64,
  // There's no `at_end` if the diameter is the same there.
  pub readonly at_start: Stiffness,
  pub readonly at_end: Stiffness?,
  // The millimeters that a kN stretches it by.
  give: F64,
}
  claim (@balance == :bare) == @wall.is_empty()
  claim (@balance == :unbalanced) == not balance.all_pair_off(@wall)
  claim (@balance == :unbalanced) == not @unpartnered.is_empty()

pub type Outcome = read(Report) | unreadable(Problem) | misfit(Misfit)

pub fn of(tube: Tube, materials: [Material]) -> Outcome {
  // The report is about this very tube, and has the plies that its code was read as. A taper that
  // doesn't fit has no report.
  claim if notation.parse(tube.code, materials, Extent { from: 0, to: tube.length }) returns layup {
    if mandrel.fits(tube) {
      result is :read(report) and report.tube == tube and report.plies == stack.written_order(layup)
    } else {
      result is :misfit(_)
    }
  }

  claim if result is :read(report) {
    report.plies.size <= notation.max_plies
      and every ply in report.plies { materials.has(ply.material) }
  }

  // A code that can't be read has no report.
  claim if notation.parse(tube.code, materials, Extent { from: 0, to: tube.length }) fails problem {
    result is :unreadable(shown) and shown == problem
  }

  layup = notation.parse(tube.code, materials, tube.extent()) catch problem {
    return :unreadable(problem)
  }

  shape = mandrel.of(tube) catch misfit { return :misfit(misfit) }
  :read(study(layup, tube, shape))
}

// The trim changes nothing but the pieces. The weight, the stiffness and the faults all come from
// the other parts of a report.
pub fn trim_leaves_the_tube_alone(
  tube: Tube,
  trim: ShortLength,
  materials: [Material],
) -> ProofOnly<Bool> {
  claim result

  (before, after) = (of(tube, materials), of(Tube { ..tube, trim }, materials))
  proof_only(
    if before is :read(one) and after is :read(other) {
      identical(one.zones, other.zones)
        and one.crowded == other.crowded
        and one.plies == other.plies
        and one.mandrel == other.mandrel
    } else {
      identical(before, after)
    }
  )
}

fn study(layup: Stack, tube: Tube, shape: Mandrel) -> Report {
  proved require mandrel.fits(tube) and mandrel.is_shape_of(shape, tube)
  proved require every ply in stack.written_order(layup) { notation.lies_on(ply, tube.extent()) }
  claim result.tube == tube and result.plies == stack.written_order(layup)

  // Only the cutting list is told of the trim.
  finished = Tube { ..tube, trim: 0 }
  plies = stack.expand(layup)
  Report {
    tube,
    mandrel: shape,
    plies,
    zones: study_zones(plies, finished, shape),
    cuts: cutting.list(plies, shape, tube),
    crowded: crowding.find(plies, finished),
  }
}

fn study_zones(plies: [Ply], tube: Tube, shape: Mandrel) -> List<ZoneReport> {
  var reports = List<ZoneReport>()
  stretches = zones.split(plies, tube.length)
  for index, zone in stretches {
    invariant reports.size == index

    reports.push(study_zone(zone, zones.name(index), plies, tube, shape))
  }

  reports
}

fn study_zone(zone: Zone, name: Str, plies: [Ply], tube: Tube, shape: Mandrel) -> ZoneReport {
  proved require zones.is_wall_along(zone.plies, zone.extent, plies)
  claim result.extent == zone.extent and result.wall == zone.plies
  claim result.unpartnered == balance.left_over_at(plies, zone.extent.from)

  laminate = stiffness.of(zone.plies)
  is_straight = shape.is_straight_along(zone.extent)
  ZoneReport {
    name,
    extent: zone.extent,
    wall: zone.plies,
    balance: balance.judge(zone.plies),
    unpartnered: balance.unpartnered(plies, zone.extent.from),
    grams: weight.grams(zone, tube, shape),
    at_start: laminate.at(zone.extent.from, shape),
    at_end: if is_straight { none } else { laminate.at(zone.extent.to, shape) },
    give: laminate.give(zone.extent, shape),
  }
}

pub fn ZoneReport.microns(self) -> Int {
  claim result == @wall.sum(ply => ply.material.thickness.units)

  @wall.sum(ply => ply.microns())
}

pub fn ZoneReport.grams_per_meter(self) -> F64 { @grams * 1000.0 / F64(@extent.length()) }

// The stiffness at its narrower end, where EA, EI and GJ are all lowest.
pub fn ZoneReport.lowest(self) -> Stiffness {
  if @at_end is some(end) and end.stretching < @at_start.stretching { end } else { @at_start }
}

pub fn Report.grams(self) -> F64 { @zones.sum(zone => zone.grams) }

pub fn Report.thinnest(self) -> Int {
  @zones.map(zone => zone.microns()).min() else panic("a tube has a zone")
}

pub fn Report.thickest(self) -> Int {
  @zones.map(zone => zone.microns()).max() else panic("a tube has a zone")
}

// The kN that stretch the whole tube by a millimeter, with its zones as springs in a row. It's none
// if a bare zone leaves the tube in pieces.
pub fn Report.end_to_end_stiffness(self) -> F64? {
  if @zones.any(zone => zone.balance == :bare) { return none }
  1.0 / @zones.sum(zone => zone.give)
}
