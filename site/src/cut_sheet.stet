// The cutting list as it's shown and downloaded.
import csv
import fields
import ./rules/cutting { Cut, Width }
import ./rules/report { Report }

pub type Tenths = Decimal(1)

pub data Row {
  number: Int,
  material: Text,
  angle: Int,
  from: Int,
  to: Int,
  length: Int,
  // This is the greatest of its widths, which the list is sorted by.
  width: Tenths,
  widths: List<Width>,
}

pub Row is fields.Fields

// How much of one material the pieces take, before any waste between them.
pub data Usage { key material: Text, pieces: Int, square_meters: F64 }

pub fn rows(cuts: [Cut]) -> List<Row> {
  claim result.size == cuts.size
  claim every i, row in result { is_row_for(row, cuts[i]) }

  cuts.map(cut => Row {
    number: cut.number,
    material: cut.ply.material.code,
    angle: cut.ply.angle,
    from: cut.from,
    to: cut.to,
    length: cut.length(),
    width: Tenths.units(cut.greatest()),
    widths: cut.widths,
  })
}

spec fn is_row_for(row: Row, cut: Cut) -> Bool {
  row.number == cut.number
    and row.material == cut.ply.material.code
    and row.angle == cut.ply.angle
    and row.from == cut.from
    and row.to == cut.to
    and row.length == row.to - row.from
    and row.width.units == cut.greatest()
    and row.widths == cut.widths
}

pub fn usage(cuts: [Cut]) -> List<Usage> {
  var totals = Map<Text, Usage>()
  for cut in cuts {
    material = cut.ply.material.code
    edit total = totals.get_or_insert(material, Usage { material, pieces: 0, square_meters: 0.0 })
    total.pieces += 1
    total.square_meters += cut.square_meters()
  }

  totals.values()
}

const straight_headings: List<Text> = [
  "Ply", "Material", "Angle", "From mm", "To mm", "Length mm", "Width mm",
]

const tapered_headings: List<Text> = [
  "Ply", "Material", "Angle", "From mm", "To mm", "Length mm", "At 1 mm", "Width 1 mm", "At 2 mm",
  "Width 2 mm", "At 3 mm", "Width 3 mm", "At 4 mm", "Width 4 mm",
]

pub fn as_csv(report: Report) -> Text {
  spec is_straight = report.mandrel.first == report.mandrel.last

  // The writer is given the headings, and then each piece once, in order.
  claim csv.Writer.write_row.calls.size == report.cuts.size + 1
  claim before csv.Writer.write_row(_, cells) {
    written = csv.Writer.write_row.calls.size
    if written == 0 {
      cells == if is_straight { straight_headings } else { tapered_headings }
    } else {
      report.cuts.get(written - 1) is some(cut) and are_cells_for(cells, cut, is_straight)
    }
  }

  var sheet = csv.Writer.for_people(',')
  is_tapered = report.mandrel.is_tapered()
  sheet.write_row(if is_tapered { tapered_headings } else { straight_headings })
  for row in rows(report.cuts) { sheet.write_row(cells_for(row, is_tapered)) }
  sheet.take_text()
}

fn cells_for(row: Row, is_tapered: Bool) -> List<Text> {
  proved require row.widths.size <= 4
  claim every cut: Cut {
    if is_row_for(row, cut) { are_cells_for(result, cut, not is_tapered) }
  }

  var cells: List<Text> = [
    "{row.number}",
    row.material,
    "{row.angle}",
    "{row.from}",
    "{row.to}",
    "{row.length}",
  ]
  if not is_tapered { return cells + ["{row.width}"] }
  spec first_six = cells
  for done, width in row.widths {
    invariant cells.size == 6 + 2 * done and cells[..6] == first_six
    invariant every pair in 0..done {
      cells[6 + 2 * pair] == "{row.widths[pair].at}"
        and cells[7 + 2 * pair] == "{Tenths.units(row.widths[pair].tenths)}"
    }

    cells.push("{width.at}")
    cells.push("{Tenths.units(width.tenths)}")
  }

  cells.grow_by(tapered_headings.size - cells.size, "")
  cells
}

spec fn are_cells_for(cells: [Text], cut: Cut, is_straight: Bool) -> Bool {
  cells.size == (if is_straight { 7 } else { 14 })
    and cells[0] == "{cut.number}"
    and cells[1] == cut.ply.material.code
    and cells[2] == "{cut.ply.angle}"
    and cells[3] == "{cut.from}"
    and cells[4] == "{cut.to}"
    and cells[5] == "{cut.to - cut.from}"
    and if is_straight {
      cells[6] == "{Tenths.units(cut.greatest())}"
    } else {
      cut.widths.size <= 4 and every pair in 0..4 {
        if cut.widths.get(pair) is some(width) {
          cells[6 + 2 * pair] == "{width.at}"
            and cells[7 + 2 * pair] == "{Tenths.units(width.tenths)}"
        } else {
          cells[6 + 2 * pair] == "" and cells[7 + 2 * pair] == ""
        }
      }
    }
}
