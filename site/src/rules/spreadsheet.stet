// The roll as a spreadsheet, which has a name, a joining date and a leaving date for each spell.
import csv
import time { Date }
import ./days { Day, date_of }
import ./entry { Dates, Mistake, enter }
import ./person { Spell }
import ./roll { Roll }
import ./written_date { DateOrder, read_date }

// The words that the columns' titles are made of.
const name_words = "name names full first last surname member members member's person who"
const date_words = """
  date of on join joined joining start started from since leave left leaving end ended to until
  """

pub fn sheet_of(members: Roll) -> Text {
  var out = csv.Writer.for_people(',', columns: [:words])
  out.write_row(["Name", "Joined", "Left"])
  for member in members.by_seniority() {
    for spell in member.spells {
      left = spell.left.map(day => "{date_of(day)}") else ""
      out.write_row([member.name, "{date_of(spell.joined)}", left])
    }
  }

  // Without this mark, Excel garbles accents.
  "\u{feff}" + out.take_text()
}

pub type Fault = broken_quotes | not_a_date(Text) | refused(Mistake)
pub data Problem { line: Size, name: Text, fault: Fault }

// `roll` has the sheet's rows added. A row that was on it already is one of the `repeated`.
pub data Reading { roll: Roll, added: Size = 0, repeated: Size = 0, problems: List<Problem> = [] }

pub fn read_sheet(text: Str, order: DateOrder, onto: Roll, today: Day) -> Reading {
  // Cells that are copied from a spreadsheet have tabs between them, whatever commas are in them.
  separator: csv.Separator = if text.has('\t') { '\t' } else { csv.guess_separator(text) }
  repaired =
    csv.repair(text, separator, csv.Leniency { quotes: :allow_stray, trim_around_quotes: true })
  var rows = csv.reader(repaired, separator), reading = Reading { roll: onto }
  loop {
    has_row = rows.next() catch error {
      reading.problems.push(Problem { line: error.line, name: "", fault: :broken_quotes })
      false
    }

    if not has_row { return reading }
    cells = List.filled_by(3, i => csv.unescape_formula((rows.row.get(i) else "").trim()))
    if rows.row.all(cell => cell.is_blank()) or is_heading(cells) { continue }
    reading.add_row(cells, order, today) catch fault {
      reading.problems.push(Problem { line: rows.line, name: cells[0], fault })
    }
  }
}

// Any other heading is reported as a bad date, so a column of birthdays is never read as joinings.
fn is_heading(cells: [Text]) -> Bool {
  if has_digit(cells[1]) or has_digit(cells[2]) or not tells_of_joining(cells[1]) { return false }

  // "From the start" tells of joining too, so another column has to bear the heading out.
  is_title(cells[0], name_words)
    or (is_title(cells[1], date_words) and is_title(cells[2], date_words))
}

fn has_digit(cell: Str) -> Bool { cell.bytes.any(byte => byte.is_digit()) }

fn tells_of_joining(cell: Str) -> Bool {
  lower = cell.lower_ascii()
  lower.contains("join") or lower.contains("start") or lower is "from" | "since"
}

fn is_title(cell: Str, vocabulary: Str) -> Bool {
  (spaced, known) = (cell.lower_ascii().replace("_", " "), vocabulary.words().list())
  not spaced.is_blank() and spaced.words().list().all(word => known.has(word))
}

fn Reading.add_row(edit self, cells: [Text], order: DateOrder, today: Day) {
  dates = Dates { joined: date_in(cells[1], order), left: date_in(cells[2], order) }
  enter(edit @roll, cells[0], dates, today) catch mistake {
    if not (mistake is :overlap(clash) and is_same(clash.existing, dates)) {
      fail Fault.refused(mistake)
    }

    @repeated += 1
    return
  }

  @added += 1
}

fn date_in(cell: Str, order: DateOrder) -> Date? {
  if cell.is_empty() { return none }
  date = read_date(cell, order) else fail Fault.not_a_date(cell)
  date
}

fn is_same(spell: Spell, dates: Dates) -> Bool {
  dates.joined?.day_number() == spell.joined and dates.left?.day_number() == spell.left
}
