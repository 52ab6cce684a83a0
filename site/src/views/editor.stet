// The field where the layup is written.
import extra/code_view { CodeField, Mark }
import ../code_lines
import ../rules/ply { Span }
import ../workshop

pub view Editor() {
  var code = workshop.tube.code

  live underlined: List<Span> = if workshop.problem is some(problem) { [problem.code] } else { [] }

  task follow_other_tabs {
    restart on workshop.tube.code

    @code = workshop.tube.code
  }

  // Python's colors suit the notation, which also has # comments, numbers and capitalized names.
  <div class="editor">
    <CodeField
      id="code"
      aria-label="Layup code"
      aria-invalid={workshop.problem is not none}
      placeholder="[0/±45/90]s"
      language="python"
      value={edit @code}
      marks={@underlined.flat_map(span => marks_for(workshop.tube.code, span))}
      on.input={workshop.set_code(@code)}
    />
  </div>
}

fn marks_for(code: Str, span: Span) -> List<Mark> {
  code_lines.excerpts(code, span).map(part => Mark {
    line: part.line,
    start: part.before.size,
    end: part.before.size + part.inside.size,
  })
}
