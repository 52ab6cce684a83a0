// The pieces to cut, in the order that they're laid.
import browser
import icons { Icon }
import extra/data_table
import ../cut_sheet { Row, Tenths }
import ../drawing/shapes
import ../results
import ../rules/cutting { Width }
import ../rules/ply { Ply }
import ../rules/report { Report }
import ../selection
import ../sizes
import ../words
import ./tables { one_page }

// Each is named as the field of Row that it's sorted by.
table Column | heading: Str | class: HtmlName? {
  number     | "Ply"        | none
  angle      | "Angle"      | none
  material   | "Material"   | none
  from       | "Lay at"     | "place"
  length     | "Length"     | none
  width      | "Width"      | none
}

pub view CuttingList(report: Report) {
  var query = one_page

  live columns = Column.all.map(it => data_table.column(it.name, it.heading, cell_class: it.class))
  live table = data_table.table(
    cut_sheet.rows(report.cuts),
    row => "{row.number}",
    @columns,
    query: @query,
    on.query: @query = value,
  )

  <section class="cutting" class.tapered={report.mandrel.is_tapered()}>
    <header class="row">
      <h2>"Cutting list" <small class="unit-note">"mm"</small></h2>
      // These don't take the focus, since a taper that was saved on the press would move them.
      <button class="ghost small end" on.mousedown={event.prevent_default()} on.click={download()}>
        <Icon name={icons.download}/>
        "Download CSV"
      </button>
      <button class="ghost small" on.mousedown={event.prevent_default()} on.click={await print()}>
        <Icon name={icons.printer}/>"Print"
      </button>
    </header>
    <data_table.Table
      table={@table}
      label="Cutting list"
      cards={false}
      empty="There's nothing to cut yet."
    >
      view cell(row, field) {
        column = Column.from_name(field) else panic("the table has just these columns")
        if report.plies.get(row.number - 1) is some(ply) {
          <Cell row={row} ply={ply} column={column} is_tapered={report.mandrel.is_tapered()}/>
        }
      }
    </data_table.Table>
    <ul class="usage">
      for used in cut_sheet.usage(report.cuts) {
        <li>
          <strong>{used.material}</strong>
          " {used.pieces.with_noun("piece", "pieces")}, {used.square_meters.to_fixed(3)} m²"
        </li>
      }
    </ul>
    <Footnote report={report}/>
  </section>
}

view Footnote(report: Report) {
  (shape, overlap, trim) = (report.mandrel, report.tube.overlap, report.tube.trim)
  (first, last) = (words.millimeters(shape.first.units), words.millimeters(shape.last.units))

  <p class="footnote">
    if shape.is_tapered() {
      "Each width is at its distance in mm from the piece's own start. Center the widths on one line, "
      "and cut straight from each to the next. A width is one wrap there, over the thickest wall under "
      "the piece, with {overlap} mm of overlap. The mandrel tapers from ⌀{first} mm at "
      "{shape.taper.from} mm to ⌀{last} mm at {shape.taper.to} mm along the tube."
    } else {
      "A width is one wrap at the thickest place under the ply, on the "
      "{first} mm mandrel, with {overlap} mm of overlap."
    }
    if trim > 0 {
      " Once the tube has cured, {trim} mm is sawn off each end. The pieces include that, and their "
      "places are measured from the finished tube's start."
    }
  </p>
}

view Cell(row: Row, ply: Ply, column: Column, is_tapered: Bool) {
  match column {
    :number => <button
      class="link row-link"
      aria-label="Ply {row.number}"
      aria-current={selection.is_picked(row.number - 1)}
      on.click={selection.pick_ply(row.number - 1)}
    >
      "{row.number}"
    </button>
    :angle => <span class="angle">
      {words.angle(ply)}
      <span class="dial fiber-{shapes.direction(ply).name}" style.rotate="{-ply.angle}deg"></span>
    </span>
    :material => <span>
      <strong class="code">{row.material}</strong>
      <span class="muted description">" {ply.material.name}"</span>
    </span>
    :from => <WithUnit figure={words.place(row.from, row.to)}/>
    :length => <WithUnit figure="{row.length}"/>
    :width if is_tapered => <Widths widths={row.widths}/>
    :width => <strong><WithUnit figure="{row.width}"/></strong>
  }
}

view Widths(widths: [Width]) {
  <ul class="widths">
    for width in widths key width.at {
      <li>
        <strong><WithUnit figure="{Tenths.units(width.tenths)}"/></strong>
        " "
        <span class="at">"at {width.at}"</span>
      </li>
    }
  </ul>
}

// A phone has no room for the unit, or it would push the widths out of sight.
view WithUnit(figure: Str) {
  <span>{figure} <span class="unit">" mm"</span></span>
}

// The page hears its own beforeprint too late, so the sizes are saved first.
fn print() {
  sizes.submit_all()
  await next_draw()
  Window.print()
}

fn download() {
  sizes.submit_all()

  // The size that has just been saved may have left a patch or the taper off the tube.
  report = results.for_saved_tube else return
  Files.download(File([cut_sheet.as_csv(report)], "{report.tube.title()} cutting list.csv"))
}
