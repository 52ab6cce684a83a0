// Each zone's figures, in a column that lines up with its stretch of the section.
import icons { Icon }
import markup
import ../rules/balance { Balance }
import ../rules/report { Report, ZoneReport }
import ../selection
import ../words

pub view ZoneStrip(report: Report) {
  live heaviest =
    report.zones.map(zone => zone.grams_per_meter()).max() else panic("a tube has a zone")
  live stiffest =
    report.zones.map(zone => zone.lowest().stretching).max() else panic("a tube has a zone")

  <div class="strip">
    <div class="names" aria-hidden="true">
      <span>"Zone"</span>
      <span>"Wall " <small>"mm"</small></span>
      <span class="tall">"Weight " <small>"g/m"</small></span>
      <span class="tall">"Stiffness " <small>"EA, MN"</small></span>
      <span>"Balance"</span>
    </div>
    for zone in report.zones {
      <button
        class="plain zone"
        aria-label="Zone {zone.name}"
        aria-pressed={selection.is_open(zone)}
        data-tip={markup.attribute_text(tip_for(zone))}
        style.width="{F64(zone.extent.length()) * 100.0 / F64(report.tube.length)}%"
        on.click={selection.open_zone_at(zone.extent.from)}
      >
        <span class="name"><span>{zone.name}</span></span>
        <span><span class="figure">{words.millimeters(zone.microns())}</span></span>
        <Bar value={zone.grams_per_meter()} most={@heaviest} places={0}/>
        <Bar value={zone.lowest().stretching / 1000.0} most={@stiffest / 1000.0} places={1}/>
        <Verdict balance={zone.balance}/>
      </button>
    }
  </div>
}

fn tip_for(zone: ZoneReport) -> Text {
  "Zone {zone.name}, {words.extent(zone.extent)} mm: {words.balance(zone.balance)}"
}

view Bar(value: F64, most: F64, places: u8) {
  share = if most > 0.0 { value / most } else { 0.0 }

  <span class="tall bar" style.--share={share.round_to(3)}>
    <span class="figure">{value.to_fixed(places)}</span>
  </span>
}

view Verdict(balance: Balance) {
  <span class="verdict {balance.name}">
    <Icon name={if balance == :balanced { icons.check } else { icons.x }}/>
    <span class="word">{words.balance(balance)}</span>
  </span>
}
