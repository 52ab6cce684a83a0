// Every zone's figures, in full.
import fields
import extra/data_table
import ../rules/balance { Balance }
import ../rules/material { Millimeters }
import ../rules/report { Report, ZoneReport }
import ../words
import ./tables { one_page }

// A row has the numbers to sort by, and `Cell` rounds them.
data Row {
  name: Text,
  from: Int,
  to: Int,
  plies: Int,
  microns: Int,
  grams: F64,
  modulus: F64,
  stretching: F64,
  bending: F64,
  twisting: F64,
  balance: Balance,
}

Row is fields.Fields

fn row_for(zone: ZoneReport) -> Row {
  Row {
    name: zone.name,
    from: zone.extent.from,
    to: zone.extent.to,
    plies: zone.wall.size,
    microns: zone.microns(),
    grams: zone.grams,
    modulus: zone.stiffness.modulus,
    stretching: zone.stiffness.stretching,
    bending: zone.stiffness.bending,
    twisting: zone.stiffness.twisting,
    balance: zone.balance,
  }
}

pub view ZoneTable(report: Report) {
  var query = one_page

  live columns = [
    data_table.column("name", "Zone", sortable: false),
    data_table.column("balance", "Balance"),
    data_table.column("from", "Span"),
    data_table.column("plies", "Plies"),
    data_table.column("microns", "Wall"),
    data_table.column("grams", "Weight"),
    data_table.column("modulus", "Modulus"),
    data_table.column("stretching", "EA"),
    data_table.column("bending", "EI"),
    data_table.column("twisting", "GJ"),
  ]
  live table = data_table.table(
    report.zones.map(row_for),
    row => row.name,
    @columns,
    query: @query,
    on.query: @query = value,
  )

  <section class="zones">
    <h2>"Zones"</h2>
    <data_table.Table table={@table} label="Zones" class="pin-first" cards={false} cell={Cell}/>
    <p class="footnote">
      "The modulus is the wall's, lengthwise. EA is the tube's stiffness in a lengthwise pull, EI in "
      "bending, and GJ in twisting. All are estimates, from laminate theory and your materials."
    </p>
  </section>
}

view Cell(row: Row, field: Text) {
  match field {
    "name" => <strong>{row.name}</strong>
    "from" => "{row.from}–{row.to} mm"
    "plies" => "{row.plies}"
    "microns" => "{Millimeters.units(row.microns)} mm"
    "grams" => "{row.grams.to_fixed(1)} g"
    "modulus" => "{row.modulus.to_fixed(1)} GPa"
    "stretching" => "{(row.stretching / 1000.0).to_fixed(2)} MN"
    "bending" => "{row.bending.to_fixed(0)} N·m²"
    "twisting" => "{row.twisting.to_fixed(0)} N·m²"
    else => <span class="status {tone(row.balance)}">{words.balance(row.balance)}</span>
  }
}

table tone(balance: Balance) -> Literal {
  :balanced   => "success"
  :unbalanced => "warning"
  :bare       => "danger"
}
