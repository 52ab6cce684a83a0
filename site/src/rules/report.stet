// All that the page shows about a tube, worked out from its code.
import ./balance { Balance }
import ./crowding { Place }
import ./cutting { Cut }
import ./material { Material }
import ./notation
import ./ply { Extent, Ply }
import ./reader { Problem }
import ./stack { Stack }
import ./stiffness { Stiffness }
import ./tube { Tube }
import ./weight
import ./zones { Zone }

pub data Report {
  tube: Tube,
  plies: List<Ply>,
  zones: List<ZoneReport>,
  cuts: List<Cut>,
  crowded: List<Place>,
}

pub data ZoneReport {
  key name: Text,
  extent: Extent,
  wall: List<Ply>,
  balance: Balance,
  // These are indexes into the whole tube's plies.
  unpartnered: List<Size>,
  grams: F64,
  stiffness: Stiffness,
}

pub type Outcome = read(Report) | unreadable(Problem)

pub fn of(tube: Tube, materials: [Material]) -> Outcome {
  layup = notation.parse(tube.code, materials, tube.extent()) catch problem {
    return :unreadable(problem)
  }

  :read(study(layup, tube))
}

fn study(layup: Stack, tube: Tube) -> Report {
  // The cutting list is the written order, with every ply once.
  claim result.plies == stack.written_order(layup)
  claim result.cuts.map(cut => cut.ply) == result.plies

  // A zone is only called balanced if its slanted plies pair off, at every millimeter of it.
  claim every zone in result.zones {
    if zone.balance == :balanced {
      every at in zone.extent.from..zone.extent.to {
        balance.all_pair_off(
          result.plies.filter(ply => ply.extent.from <= at and at < ply.extent.to)
        )
      }
    }
  }

  plies = stack.expand(layup)
  var reports = List<ZoneReport>()
  for index, zone in zones.split(plies, tube.length) {
    reports.push(study_zone(zone, zones.name(index), plies, tube))
  }

  Report {
    tube,
    plies,
    zones: reports,
    cuts: cutting.list(plies, tube),
    crowded: crowding.find(plies, tube),
  }
}

fn study_zone(zone: Zone, name: Str, plies: [Ply], tube: Tube) -> ZoneReport {
  ZoneReport {
    name,
    extent: zone.extent,
    wall: zone.plies,
    balance: balance.judge(zone.plies),
    unpartnered: balance.unpartnered(plies, zone.extent.from),
    grams: weight.grams(zone, tube),
    stiffness: stiffness.of(zone.plies, tube),
  }
}

pub fn ZoneReport.microns(self) -> Int { @wall.sum(ply => ply.microns()) }

pub fn ZoneReport.grams_per_meter(self) -> F64 { @grams * 1000.0 / F64(@extent.length()) }

pub fn Report.grams(self) -> F64 { @zones.sum(zone => zone.grams) }

pub fn Report.thinnest(self) -> Int { @zones.map(zone => zone.microns()).min() else 0 }

pub fn Report.thickest(self) -> Int { @zones.map(zone => zone.microns()).max() else 0 }

// The kN that stretch the whole tube by a millimeter, with its zones as springs in a row. It's none
// if a bare zone leaves the tube in pieces.
pub fn Report.end_to_end_stiffness(self) -> F64? {
  if @zones.any(zone => zone.balance == :bare) { return none }
  1.0 / @zones.sum(zone => F64(zone.extent.length()) / zone.stiffness.stretching)
}
