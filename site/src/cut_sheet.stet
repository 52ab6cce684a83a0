// The cutting list as it's shown and downloaded.
import csv
import fields
import ./rules/cutting { Cut }

pub type Tenths = Decimal(1)

pub data Row {
  number: Int,
  material: Text,
  angle: Int,
  from: Int,
  to: Int,
  length: Int,
  width: Tenths,
}

pub Row is fields.Fields

// How much of one material the pieces take, before any waste between them.
pub data Usage { key material: Text, pieces: Int, square_meters: F64 }

pub fn rows(cuts: [Cut]) -> List<Row> {
  claim result.size == cuts.size
  claim every i, row in result {
    row.number == cuts[i].number and row.width.units == cuts[i].width
  }

  cuts.map(cut => Row {
    number: cut.number,
    material: cut.ply.material.code,
    angle: cut.ply.angle,
    from: cut.ply.extent.from,
    to: cut.ply.extent.to,
    length: cut.ply.extent.length(),
    width: Tenths.units(cut.width),
  })
}

pub fn usage(cuts: [Cut]) -> List<Usage> {
  var totals = Map<Text, Usage>()
  for row in rows(cuts) {
    edit total = totals.get_or_insert(row.material, Usage {
      material: row.material,
      pieces: 0,
      square_meters: 0.0,
    })

    total.pieces += 1
    total.square_meters += F64(row.length * row.width.units) / 10_000_000.0
  }

  totals.values()
}

pub fn as_csv(cuts: [Cut]) -> Text {
  var sheet = csv.Writer.for_people(',')
  sheet.write_row(["Ply", "Material", "Angle", "From mm", "To mm", "Length mm", "Width mm"])
  for row in rows(cuts) {
    sheet.write_row([
      "{row.number}",
      row.material,
      "{row.angle}",
      "{row.from}",
      "{row.to}",
      "{row.length}",
      "{row.width}",
    ])
  }

  sheet.take_text()
}
