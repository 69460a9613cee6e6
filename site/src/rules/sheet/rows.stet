// Splits a CSV file, or cells that were pasted, into rows.
import csv
import unicode
import ../written_date { reads_as_a_date }

// A row is blank only if its `later` cells are too.
pub data Row { line: Size, name: Text, joined: Text, left: Text, later: List<Text>, is_blank: Bool }

// No rows can be told apart after broken quotes, so `broken_at` is the line where they stop.
pub data Sheet { rows: List<Row> = [], broken_at: Size? = none }

pub fn split_sheet(text: Str) -> Sheet {
  // Cells that are copied from a spreadsheet have tabs between them, whatever commas are in them.
  separator: csv.Separator = if text.has('\t') { '\t' } else { csv.guess_separator(text) }
  repaired =
    csv.repair(text, separator, csv.Leniency { quotes: :allow_stray, trim_around_quotes: true })
  var reader = csv.reader(repaired, separator), sheet = Sheet {}
  loop {
    has_row = reader.next() catch error {
      sheet.broken_at = error.line
      false
    }

    if not has_row { return sheet }
    if hides_a_row(reader.row, separator) { return Sheet { ..sheet, broken_at: reader.line } }
    cells = List.filled_by(3, i => csv.unescape_formula(unicode.trim(reader.row.get(i) else "")))
    is_blank = reader.row.all(cell => unicode.trim(cell).is_empty())
    sheet.rows.push(Row {
      line: reader.line,
      name: cells[0],
      joined: cells[1],
      left: cells[2],
      later: reader.row[min(reader.row.size, 3)..].map(cell => Text(unicode.trim(cell))),
      is_blank,
    })
  }
}

// Two stray quotes, such as ditto marks, make one cell of all the lines between them. A cell that
// really has several lines, such as an address, doesn't begin with a lone quote or hold a row.
fn hides_a_row(cells: [Text], separator: csv.Separator) -> Bool {
  for at, cell in cells {
    lines = lines_of(cell)
    if lines.size < 2 { continue }
    if lines[0].cut(separator).0.is_blank() or (at == 0 and cell.has(separator)) { return true }
  }

  lines = lines_of(cells[min(cells.size, 1)..].join("{Char(separator)}"))
  lines[1..].any(
    line => line.split(separator).list().get(1) is some(cell) and could_be_a_joining(cell)
  )
}

fn lines_of(text: Str) -> List<Text> {
  text.replace("\r", "\n").split('\n').list().map(line => Text(line))
}

// Any number counts, since a row with a short year has to be reported.
fn could_be_a_joining(cell: Str) -> Bool {
  reads_as_a_date(cell) or cell.trim().to_int() is not none
}
