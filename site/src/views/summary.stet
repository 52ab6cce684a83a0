// The figures for the whole tube.
import ../rules/report { Report }
import ../words

pub view Summary(report: Report) {
  (thinnest, thickest) =
    (words.millimeters(report.thinnest()), words.millimeters(report.thickest()))
  wall = if thinnest == thickest { thickest } else { "{thinnest}–{thickest}" }
  balanced = report.zones.count(zone => zone.balance == :balanced)

  <dl class="summary">
    <Figure label="Weight" value={report.grams().to_fixed(1)} unit="g"/>
    <Figure label="Plies" value="{report.plies.size}"/>
    <Figure label="Wall" value={wall} unit="mm"/>
    <Figure
      label="Lengthwise stiffness"
      value={report.end_to_end_stiffness()?.to_fixed(1) else "0"}
      unit="kN/mm"
    />
    <Figure label="Balanced zones" value="{balanced}" unit="of {report.zones.size}"/>
  </dl>
}

view Figure(label: Str, value: Str, unit: Str = "") {
  <div>
    <dt>{label}</dt>
    <dd>
      {value}
      if not unit.is_empty() { <small>" {unit}"</small> }
    </dd>
  </div>
}
