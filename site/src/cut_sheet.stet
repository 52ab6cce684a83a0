// The cutting list as it's shown and downloaded.
import csv
import fields
import ./rules/cutting { Cut }

pub type Tenths = Decimal(1)

pub data Row {
  number: Int,
  material: Text,
  angle: Int,
  from: Int,
  to: Int,
  length: Int,
  width: Tenths,
}

pub Row is fields.Fields

// How much of one material the pieces take, before any waste between them.
pub data Usage { key material: Text, pieces: Int, square_meters: F64 }

pub fn rows(cuts: [Cut]) -> List<Row> {
  claim result.size == cuts.size
  claim every i, row in result { is_row_for(row, cuts[i]) }

  cuts.map(cut => Row {
    number: cut.number,
    material: cut.ply.material.code,
    angle: cut.ply.angle,
    from: cut.ply.extent.from,
    to: cut.ply.extent.to,
    length: cut.ply.extent.length(),
    width: Tenths.units(cut.greatest()),
  })
}

spec fn is_row_for(row: Row, cut: Cut) -> Bool {
  row.number == cut.number
    and row.material == cut.ply.material.code
    and row.angle == cut.ply.angle
    and row.from == cut.ply.extent.from
    and row.to == cut.ply.extent.to
    and row.length == row.to - row.from
    and row.width.units == cut.greatest()
}

pub fn usage(cuts: [Cut]) -> List<Usage> {
  var totals = Map<Text, Usage>()
  for cut in cuts {
    material = cut.ply.material.code
    edit total = totals.get_or_insert(material, Usage { material, pieces: 0, square_meters: 0.0 })
    total.pieces += 1
    total.square_meters += cut.square_meters()
  }

  totals.values()
}

const headings: List<Text> = [
  "Ply", "Material", "Angle", "From mm", "To mm", "Length mm", "Width mm",
]

pub fn as_csv(cuts: [Cut]) -> Text {
  // The writer is given the headings, and then each piece once, in order.
  claim csv.Writer.write_row.calls.size == cuts.size + 1
  claim before csv.Writer.write_row(_, cells) {
    written = csv.Writer.write_row.calls.size
    if written == 0 {
      cells == headings
    } else {
      cuts.get(written - 1) is some(cut) and are_cells_for(cells, cut)
    }
  }

  var sheet = csv.Writer.for_people(',')
  sheet.write_row(headings)
  for row in rows(cuts) {
    sheet.write_row([
      "{row.number}",
      row.material,
      "{row.angle}",
      "{row.from}",
      "{row.to}",
      "{row.length}",
      "{row.width}",
    ])
  }

  sheet.take_text()
}

spec fn are_cells_for(cells: [Text], cut: Cut) -> Bool {
  (from, to) = (cut.ply.extent.from, cut.ply.extent.to)
  cells.size == 7
    and cells[0] == "{cut.number}"
    and cells[1] == cut.ply.material.code
    and cells[2] == "{cut.ply.angle}"
    and cells[3] == "{from}"
    and cells[4] == "{to}"
    and cells[5] == "{to - from}"
    and cells[6] == "{Tenths.units(cut.greatest())}"
}
