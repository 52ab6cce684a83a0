// The field where the layup is written.
import browser
import extra/code_view { CodeField, Mark }
import ../code_lines
import ../findings
import ../results
import ../rules/ply { Ply, Span }
import ../selection
import ../workshop
import ./field_undo

pub view Editor() {
  var code = workshop.tube.code

  live underlined: List<Span> = if results.mistake is some(problem) {
    [problem.code]
  } else {
    results.for_faults.map(findings.crowded_code) else []
  }

  live undo = field_undo.until_rewritten("code", workshop.tube.code)
  live line_count = @code.bytes.count(byte => byte == '\n') + 1

  task follow_other_tabs {
    restart on workshop.tube.code

    @code = workshop.tube.code
  }

  <div class="editor" on.mount={document.on_selectionchange(_ => follow_caret())}>
    <div class="sheet" style.--gutter-digits={"{@line_count}".size}>
      // Python's colors suit the notation, which has # comments, numbers and capitalized names.
      <CodeField
        key={@undo.key}
        id="code"
        aria-label="Layup code"
        aria-invalid={results.mistake is not none}
        placeholder="[0/±45/90]s"
        language="python"
        value={edit @code}
        marks={@underlined.flat_map(span => marks_for(workshop.tube.code, span))}
        on.input={
          typed = copy @code
          workshop.change_tube((edit it) => it.code = copy typed)
          follow_caret()
        }
      />
      if selection.cut is some(cut) { <Highlights ply={cut.ply}/> }
    </div>
  </div>
}

// The field has one kind of mark, which the underlines use. So these are laid over it.
view Highlights(ply: Ply) {
  parts = selection.spans_of(ply).flat_map(span => code_lines.excerpts(workshop.tube.code, span))

  for i, part in parts key i {
    <mark
      id={if i == 0 { selection.found_id } else { none }}
      aria-hidden="true"
      style.--line={part.line}
      style.--column={part.before.char_count()}
    >
      {part.inside}
    </mark>
  }
}

fn marks_for(code: Str, span: Span) -> List<Mark> {
  code_lines.excerpts(code, span).map(part => Mark {
    line: part.line,
    start: part.before.size,
    end: part.before.size + part.inside.size,
  })
}

fn follow_caret() {
  field = document.active_element?.as<HTMLTextAreaElement>() else return

  // The browser counts UTF-16 units, and a span counts bytes.
  selection.pick_code(String.slice(field.value, 0, field.selection_start).size)
}
