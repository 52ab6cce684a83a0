// Every zone's figures, in full.
import fields
import extra/data_table
import ../rules/balance { Balance }
import ../rules/material { Millimeters }
import ../rules/report { Report, ZoneReport }
import ../rules/stiffness { Stiffness }
import ../words
import ./tables { one_page }

// A row has the numbers to sort by, and `Cell` rounds them. A tapered zone sorts by its lower end.
data Row {
  name: Text,
  from: Int,
  to: Int,
  plies: Int,
  microns: Int,
  grams: F64,
  modulus: F64,
  stretching: F64,
  bending: F64,
  twisting: F64,
  balance: Balance,
  at_start: Stiffness,
  at_end: Stiffness?,
}

Row is fields.Fields

fn row_for(zone: ZoneReport) -> Row {
  Row {
    name: zone.name,
    from: zone.extent.from,
    to: zone.extent.to,
    plies: zone.wall.size,
    microns: zone.microns(),
    grams: zone.grams,
    modulus: zone.lowest().modulus,
    stretching: zone.lowest().stretching,
    bending: zone.lowest().bending,
    twisting: zone.lowest().twisting,
    balance: zone.balance,
    at_start: zone.at_start,
    at_end: zone.at_end,
  }
}

pub view ZoneTable(report: Report) {
  var query = one_page

  live columns = [
    data_table.column("name", "Zone", sortable: false),
    data_table.column("balance", "Balance"),
    data_table.column("from", "Span"),
    data_table.column("plies", "Plies"),
    data_table.column("microns", "Wall"),
    data_table.column("grams", "Weight"),
    data_table.column("modulus", "Modulus"),
    data_table.column("stretching", "EA"),
    data_table.column("bending", "EI"),
    data_table.column("twisting", "GJ"),
  ]
  live table = data_table.table(
    report.zones.map(row_for),
    row => row.name,
    @columns,
    query: @query,
    on.query: @query = value,
  )

  <section class="zones">
    <h2>"Zones"</h2>
    <data_table.Table table={@table} label="Zones" class="pin-first" cards={false} cell={Cell}/>
    <p class="footnote">
      "The modulus is the wall's, lengthwise. EA is the tube's stiffness in a lengthwise pull, EI in "
      "bending, and GJ in twisting. All are estimates, from laminate theory and your materials."
      if report.mandrel.is_tapered() {
        " Where a zone tapers, they're given at its start and then at its end, and the strip has the "
        "lower EA."
      }
    </p>
  </section>
}

view Cell(row: Row, field: Text) {
  match field {
    "name" => <strong>{row.name}</strong>
    "from" => "{row.from}–{row.to} mm"
    "plies" => "{row.plies}"
    "microns" => "{Millimeters.units(row.microns)} mm"
    "grams" => "{row.grams.to_fixed(1)} g"
    "modulus" => "{row.modulus.to_fixed(1)} GPa"
    "stretching" => <Ends
      figures={at_ends(row, it => (it.stretching / 1000.0).to_fixed(2))}
      unit="MN"
    />
    "bending" => <Ends figures={at_ends(row, it => it.bending.to_fixed(0))} unit="N·m²"/>
    "twisting" => <Ends figures={at_ends(row, it => it.twisting.to_fixed(0))} unit="N·m²"/>
    else => <span class="status {tone(row.balance)}">{words.balance(row.balance)}</span>
  }
}

fn at_ends(row: Row, figure: fn(Stiffness) -> Text) -> (Text, Text?) {
  (figure(row.at_start), row.at_end.map(end => figure(end)))
}

// Two figures may take two lines, so that the table still fits on paper.
view Ends(figures: (Text, Text?), unit: Str) {
  if figures.1 is some(end) {
    <span class="ends"><span>"{figures.0} →"</span> " " <span>"{end} {unit}"</span></span>
  } else {
    "{figures.0} {unit}"
  }
}

table tone(balance: Balance) -> Literal {
  :balanced   => "success"
  :unbalanced => "warning"
  :bare       => "danger"
}
