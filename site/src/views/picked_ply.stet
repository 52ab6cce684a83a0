// The picked ply in one line, with its code, which on a phone is too far away to see in the editor.
import icons { Icon }
import ../code_lines
import ../cut_sheet { Tenths }
import ../drawing/shapes
import ../rules/cutting { Cut }
import ../selection
import ../words
import ../workshop

// This many characters are shown on each side of the ply's own code.
const context = 14

pub view PickedPly(is_tapered: Bool) {
  <div class="picked-ply" class.tapered={is_tapered} aria-live="polite">
    if selection.cut is some(cut) {
      <Description cut={cut} is_tapered={is_tapered}/>
      <Source cut={cut}/>
    } else {
      <p class="muted">"Click a ply to find its code, or a zone to peel it back."</p>
    }
  </div>
}

view Description(cut: Cut, is_tapered: Bool) {
  size = if is_tapered { "mm long" } else { "× {Tenths.units(cut.greatest())} mm" }

  <p>
    <span class="swatch fiber-{shapes.direction(cut.ply).name}"></span>
    <strong>"Ply {cut.number}: {words.kind(cut.ply)}"</strong>
    <span class="muted">" at {words.extent(cut.ply.extent)} mm, cut {cut.length()} {size}"</span>
    if is_tapered {
      <span class="muted widths">
        for width in cut.widths key width.at {
          <span>" {Tenths.units(width.tenths)} mm at {width.at}"</span>
        }
      </span>
    }
  </p>
}

view Source(cut: Cut) {
  part = code_lines.excerpts(workshop.tube.code, cut.ply.code)[0]

  <button
    class="ghost small"
    aria-label="Edit on line {part.line}"
    on.click={
      Window.focus("code")
      Window.place_caret("code", workshop.tube.code[..cut.ply.code.end])
    }
  >
    <Icon name={icons.pencil}/>
    "Line {part.line}"
    <code>{last_part(part.before)} <mark>{part.inside}</mark> {first_part(part.after)}</code>
  </button>
}

fn first_part(text: Str) -> Text {
  if text.char_count() <= context { text } else { "{text.first_chars(context)}…" }
}

fn last_part(text: Str) -> Text {
  hidden = text.char_count() - context
  if hidden <= 0 { text } else { "…{text[text.first_chars(hidden).size..]}" }
}
