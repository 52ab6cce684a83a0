// What's wrong with the layup, in words.
import icons { Icon }
import ../code_lines
import ../findings { Finding }
import ../results
import ../rules/reader { Problem }
import ../rules/report { Report }
import ../selection
import ../workshop

pub view Faults() {
  <div class="findings" role="status">
    if results.mistake is some(problem) { <Mistake problem={problem}/> }
    if results.for_faults is some(report) { <Findings report={report}/> }
  </div>
}

view Mistake(problem: Problem) {
  line = code_lines.excerpts(workshop.tube.code, problem.code)[0].line

  <p class="finding mistake"><Icon name={icons.circle_x}/>"Line {line}: {problem.message}"</p>
}

view Findings(report: Report) {
  live found = findings.of(report)

  if report.plies.is_empty() {
    <p class="finding"><Icon name={icons.pencil}/>"Write the first ply, or try [0/+-45/90]s."</p>
  } else if @found.is_empty() {
    <p class="finding clear">
      <Icon name={icons.circle_check}/>
      "Every zone is balanced, and no edge is crowded."
    </p>
  }
  for i, finding in @found key i { <Fault finding={finding}/> }
}

view Fault(finding: Finding) {
  icon = match finding.kind {
    :crowded => icons.waves
    :unbalanced => icons.scale
    :bare => icons.triangle_alert
  }

  <button class="plain finding {finding.kind.name}" on.click={show(finding)}>
    <Icon name={icon}/>
    {finding.text}
  </button>
}

fn show(finding: Finding) {
  selection.open_zone_at(finding.at)
  if finding.ply is some(index) { selection.pick_ply(index) } else { selection.clear() }
}
