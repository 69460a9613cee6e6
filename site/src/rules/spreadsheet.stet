// A club as a spreadsheet, which has a name, a joining date and a leaving date for each spell.
import csv
import time { Date }
import unicode
import ./club { Club, Details }
import ./days { Day, date_of }
import ./entry { Mistake, enter }
import ./person { Overlap }
import ./roll { Roll, key_of, tidy }
import ./when { Dates, When }
import ./written_date { DateOrder, read_date, read_when, write_when }

// The words that the columns' titles are made of.
const name_words = "name names full first last surname member members member's person who"
const date_words = """
  date of on join joined joining start started from since leave left leaving end ended to until
  """

// A title is about a leaving or a joining if it has one of its words, and the rest are neutral.
const leaving_words = """
  cease ceased depart departed departure end ended ending exit exited finish finished lapse lapsed
  leave leaving left quit resign resignation resigned retire retired retirement stop stopped to
  until
  """

const joining_words = """
  again back from join joined joining re rejoin rejoined rejoining return returned since start
  started
  """

const neutral_words = """
  and any club date day deceased died if in member membership month of on or the when year
  """

// "Joined 2nd time" has the word "nd".
const counting_words = "first second third next st nd rd th"

// A row about the club has no name, so it's never mistaken for a member's. Its second cell has one
// of these labels, and its third has the value, if there is one.
table Detail  | label: Str {
  club_name   | "Club name"
  founders_by | "Founders joined by"
}

pub fn sheet_of(whole: Club) -> Text {
  // The third column has words only in these rows, and dates below them.
  var top = csv.Writer.for_people(',', columns: [:words, :words, :words])
  top.write_row(["Name", "Joined", "Left"])
  top.write_row(["", Detail.club_name.label, whole.name])

  var out = csv.Writer.for_people(',', columns: [:words])
  out.write_row(["", Detail.founders_by.label, date_cell(whole.founders_by)])
  for member in whole.roll.by_seniority() {
    for spell in member.spells {
      dates = spell.dates()
      out.write_row([member.name, write_when(dates.joined), write_when(dates.left)])
    }
  }

  // Without this mark, Excel garbles accents.
  "\u{feff}" + top.take_text() + out.take_text()
}

fn date_cell(day: Day?) -> Text { day.map(it => "{date_of(it)}") else "" }

pub type Fault =
  | broken_quotes
  | not_for_leaving(title: Text)
  | unread_dates(title: Text)
  | not_a_date(Text)
  | not_a_full_date(Text)
  | two_names(first: Text, second: Text)
  | two_founders_dates(first: Day, second: Day)
  | other_leaving(Overlap)
  | refused(Mistake)

pub data Problem { line: Size, name: Text, fault: Fault }

// A member's row can read just like a heading, so the secretary is shown each one that's skipped.
pub data Heading { line: Size, name: Text }

// A column after the third that has dates. Its `number` counts from 1, and its title may be blank.
pub data UnreadColumn { number: Int, title: Text }

// `roll` has the sheet's rows added. A row that was on it already is one of the `repeated`.
// `details` are what the `detail_rows` say of the club. An earlier download has no such rows.
// Namesakes look just like someone who came back, so the secretary is shown who's `rejoining`.
// No list of titles is complete, so they're also shown each column whose dates go `unread`.
pub data Reading {
  roll: Roll,
  added: Size = 0,
  repeated: Size = 0,
  detail_rows: Size = 0,
  details: Details = Details { name: "", founders_by: none },
  rejoining: List<Text> = [],
  headings: List<Heading> = [],
  unread: List<UnreadColumn> = [],
  problems: List<Problem> = [],
}

pub fn Reading.restores(self, onto: Club) -> Bool {
  @detail_rows > 0 and onto.roll.people.is_empty()
}

// Returns what becomes of the club whose roll the sheet was read onto.
pub fn Reading.applied_to(self, onto: Club) -> Club {
  claim result.roll == @roll

  // A club with members keeps its own name and founders' date, and any other takes the sheet's.
  claim result.details()
    == if onto.roll.people.size > 0 or @detail_rows == 0 { onto.details() } else { @details }

  details = if @restores(onto) { @details } else { onto.details() }
  Club { ..onto, name: details.name, founders_by: details.founders_by, roll: @roll }
}

// A row is blank only if its `later` cells are too.
data Row { line: Size, name: Text, joined: Text, left: Text, later: List<Text>, is_blank: Bool }

// No rows can be told apart after broken quotes, so `broken_at` is the line where they stop.
data Sheet { rows: List<Row> = [], broken_at: Size? = none }

pub fn read_sheet(text: Str, order: DateOrder, onto: Roll, today: Day) -> Reading {
  read_rows(split_sheet(text), order, onto, today)
}

fn split_sheet(text: Str) -> Sheet {
  // Cells that are copied from a spreadsheet have tabs between them, whatever commas are in them.
  separator: csv.Separator = if text.has('\t') { '\t' } else { csv.guess_separator(text) }
  repaired =
    csv.repair(text, separator, csv.Leniency { quotes: :allow_stray, trim_around_quotes: true })
  var reader = csv.reader(repaired, separator), sheet = Sheet {}
  loop {
    has_row = reader.next() catch error {
      sheet.broken_at = error.line
      false
    }

    if not has_row { return sheet }
    if hides_a_row(reader.row, separator) { return Sheet { ..sheet, broken_at: reader.line } }
    cells = List.filled_by(3, i => csv.unescape_formula(unicode.trim(reader.row.get(i) else "")))
    is_blank = reader.row.all(cell => unicode.trim(cell).is_empty())
    sheet.rows.push(Row {
      line: reader.line,
      name: cells[0],
      joined: cells[1],
      left: cells[2],
      later: reader.row[min(reader.row.size, 3)..].map(cell => Text(unicode.trim(cell))),
      is_blank,
    })
  }
}

// Two stray quotes, such as ditto marks, make one cell of all the lines between them. A cell that
// really has several lines, such as an address, doesn't begin with a lone quote or hold a row.
fn hides_a_row(cells: [Text], separator: csv.Separator) -> Bool {
  for at, cell in cells {
    lines = lines_of(cell)
    if lines.size < 2 { continue }
    if lines[0].cut(separator).0.is_blank() or (at == 0 and cell.has(separator)) { return true }
  }

  lines = lines_of(cells[min(cells.size, 1)..].join("{Char(separator)}"))
  lines[1..].any(line => line.split(separator).list().get(1) is some(cell) and is_dated(cell))
}

fn lines_of(text: Str) -> List<Text> {
  text.replace("\r", "\n").split('\n').list().map(line => Text(line))
}

// Any number counts, since a row with a short year has to be reported.
fn is_dated(cell: Str) -> Bool {
  read_when(cell, :day_first) is some(:day(_) | :month(_, _) | :year(_))
    or read_date(cell, :month_first) is not none
    or cell.trim().to_int() is not none
}

// This errs towards a date, as in "back in 1990" or 3/4/87, since pointing one out blocks nothing.
fn holds_a_date(cell: Str) -> Bool {
  numbers = unicode.split_where(cell, letter => not letter.is_digit())
  if numbers.any(it => it.size == 4) {
    return numbers.any(it => it.size == 4 and it[..2] is "18" | "19" | "20") or is_a_date(cell)
  }

  // Without a month's name, a short year needs a day too, or a fee of 12.50 would be a month.
  year = numbers.last() else return false
  if year.size != 2 { return false }
  start = cell[..cell.size - 2]
  is_a_date("{start}20{year}")
    and (numbers.count(it => not it.is_empty()) == 3 or not words_in(start).is_empty())
}

fn is_a_date(cell: Str) -> Bool {
  DateOrder.all.any(order => read_when(cell, order) is some(:day(_) | :month(_, _) | :year(_)))
}

fn read_rows(sheet: Sheet, order: DateOrder, onto: Roll, today: Day) -> Reading {
  // Each row but a heading or a blank is counted once, as added, repeated, a detail or a problem.
  claim result.added + result.repeated + result.detail_rows + result.problems.size
    == sheet.rows.count(row => not row.is_blank and not row.is_heading())
      + Int(sheet.broken_at is not none)

  // Nothing is left out unawares: a row that isn't shown to them is on the roll, with its own
  // dates, or else is about the club, and agrees with the details that were read.
  claim every row in sheet.rows {
    row.is_blank
      or result.headings.any(heading => heading.line == row.line)
      or result.problems.any(problem => problem.line == row.line)
      or row.is_on(result.roll, order)
      or row.agrees_with(result.details, order)
  }

  // Nor is a date in a later column. The column is pointed out, or else its heading is reported.
  claim every row in sheet.rows {
    every at, cell in row.later {
      if holds_a_date(cell) and not row.has_titles() {
        result.unread.any(column => column.number == at + 4)
          or result.problems.any(problem => problem.fault is :unread_dates(_))
      }
    }
  }

  // Two rows never become one person unawares, unless the roll already had both.
  claim every row in sheet.rows {
    every other in sheet.rows {
      if row.is_on(result.roll, order)
          and not row.is_on(onto, order)
          and other.is_on(result.roll, order) {
        key_of(tidy(row.name)) != key_of(tidy(other.name))
          or row.given(order) == other.given(order)
          or (result.roll.people.get(key_of(tidy(row.name))) is some(person)
            and result.rejoining.has(person.name))
      }
    }
  }

  // Just those are named who gain a spell, and then have more than one.
  claim every key, person in result.roll.people {
    result.rejoining.has(person.name)
      == (person.spells.size > 1
        and person.spells.any(spell => not onto.dates_under(key).has(spell.dates())))
  }

  // An updated row is never a return: nobody gains a spell with a joining that they already had.
  claim every key: Text {
    repeats_no_joining(onto.dates_under(key), result.roll.dates_under(key))
  }

  // Every spell that was on the roll still is.
  claim keeps_spells(onto, result.roll)

  var reading = Reading { roll: onto }
  for at, row in sheet.rows {
    invariant every done in sheet.rows[..at] {
      done.is_blank
        or done.is_heading()
        or reading.problems.any(problem => problem.line == done.line)
        or done.is_on(reading.roll, order)
        or done.agrees_with(reading.details, order)
    }

    invariant keeps_spells(onto, reading.roll)
    invariant every key: Text {
      repeats_no_joining(onto.dates_under(key), reading.roll.dates_under(key))
    }

    if row.is_blank or row.is_heading() { continue }
    {
      if row.detail() is some(detail) {
        reading.add_detail(detail, row, order)
      } else {
        reading.add_row(row, order, onto, today)
      }
    } catch fault {
      reading.problems.push(Problem { line: row.line, name: row.name, fault })
    }
  }

  reading.rejoining = reading.roll.rejoined_since(onto)
  reading.headings = sheet.rows
    .filter(row => row.is_heading())
    .map(row => Heading { line: row.line, name: row.name })
  if sheet.broken_at is some(line) {
    reading.problems.push(Problem { line, name: "", fault: :broken_quotes })
  }

  reading.unread = dated_columns(sheet.rows)
    .filter(column => not reading.problems.any(it => it.fault == :unread_dates(column.title)))
  reading
}

// Each has its title from the nearest heading above, since sheets may have been put together.
fn dated_columns(rows: [Row]) -> List<UnreadColumn> {
  claim every row in rows {
    every at, cell in row.later {
      if holds_a_date(cell) and not row.has_titles() { result.any(it => it.number == at + 4) }
    }
  }

  var columns = List<UnreadColumn>(), titles = List<Text>()
  for row in rows {
    if row.has_titles() {
      titles = row.later
      continue
    }

    for at, cell in row.later {
      column = UnreadColumn { number: at + 4, title: titles.get(at) else "" }
      if not columns.has(column) and holds_a_date(cell) { columns.push(column) }
    }
  }

  columns.sorted_by(column => column.number)
}

spec fn Row.given(self, order: DateOrder) -> Dates? {
  if @dates(order) returns dates { dates } else { none }
}

spec fn Row.is_on(self, members: Roll, order: DateOrder) -> Bool {
  @given(order) is some(dates) and members.dates_under(key_of(tidy(@name))).has(dates)
}

spec fn Row.agrees_with(self, details: Details, order: DateOrder) -> Bool {
  match @detail() {
    none => false
    some(:club_name) => {
      name = @club_name()
      name.is_empty()
        or name == details.name
        or (not details.name.is_empty() and key_of(name) == key_of(details.name))
    }
    some(:founders_by) => {
      date_in(@left, order) returns date
        and (date is none or date?.day_number() == details.founders_by)
    }
  }
}

spec fn keeps_spells(earlier: Roll, later: Roll) -> Bool {
  every key, person in earlier.people {
    every spell in person.spells { later.dates_under(key).has(spell.dates()) }
  }
}

spec fn repeats_no_joining(earlier: [Dates], later: [Dates]) -> Bool {
  later.all(dates => earlier.has(dates) or earlier.all(known => known.joined != dates.joined))
}

fn Row.detail(self) -> Detail? {
  if not @name.is_empty() { return none }
  Detail.all.first_where(detail => @joined.equals_no_case_ascii(detail.label))
}

// `tidy` would change a wide space, which a club's name may have from the first version.
fn Row.club_name(self) -> Text { @left.words().list().join(" ") }

// Any other heading is reported as a bad date, so a column of birthdays is never read as joinings.
fn Row.is_heading(self) -> Bool {
  // A row with anything like a date in it is never passed over.
  claim if result { not (@joined + @left).any(byte => '0' <= byte <= '9') }

  @has_titles() and @misplaced_column() is none
}

fn Row.has_titles(self) -> Bool {
  if has_digit(@joined) or has_digit(@left) or not tells_of_joining(@joined) { return false }

  // "From the start" tells of joining too, so another column has to bear the heading out.
  is_title(@name, name_words) or (is_title(@joined, date_words) and is_title(@left, date_words))
}

// Columns are read by their places, so this finds a title that says they mean something else.
fn Row.misplaced_column(self) -> Fault? {
  if not (@left.is_empty() or tells_of_leaving(@left)) { return :not_for_leaving(@left) }
  :unread_dates(try @later.first_where(title => tells_of_a_spell(title)))
}

fn has_digit(cell: Str) -> Bool { cell.bytes.any(byte => byte.is_digit()) }

fn tells_of_joining(cell: Str) -> Bool {
  lower = cell.lower_ascii()
  lower.contains("join") or lower.contains("start") or lower is "from" | "since"
}

// "Paid up to" doesn't, though "To" does.
fn tells_of_leaving(title: Str) -> Bool { is_about(words_in(title), leaving_words, neutral_words) }

// "Joining fee" and "Reason for leaving" don't, and nor does "Date" alone.
fn tells_of_a_spell(title: Str) -> Bool {
  words = words_in(title)

  // "Finish time" is no leaving, so a time has to be counted.
  time_word = if words.any(word => is_among(word, counting_words)) { "time" } else { "" }
  neutral = "{neutral_words} {counting_words} {time_word} came come"
  is_about(words, "{joining_words} {leaving_words}", neutral)
}

fn is_about(words: [Text], telling: Str, neutral: Str) -> Bool {
  words.any(word => is_among(word, telling))
    and words.all(word => is_among(word, telling) or is_among(word, neutral))
}

// "EndDate" counts as "end".
fn is_among(word: Str, vocabulary: Str) -> Bool {
  vocabulary.words().list().any(known => word == known or word.strip_suffix("date") == known)
}

// This leaves out numbers, and a hint such as "(dd/mm/yyyy)".
fn words_in(title: Str) -> List<Text> {
  var letters = "", is_in_hint = false
  for letter in title.chars {
    if letter is '(' | '[' { is_in_hint = true } else if letter is ')' | ']' { is_in_hint = false }
    letters.push_char(if unicode.is_letter(letter) and not is_in_hint { letter } else { ' ' })
  }

  letters.lower_ascii().words().list().map(word => Text(word))
}

fn is_title(cell: Str, vocabulary: Str) -> Bool {
  (spaced, known) = (cell.lower_ascii().replace("_", " "), vocabulary.words().list())
  not spaced.is_blank() and unicode.words(spaced).all(word => known.has(word))
}

// A blank value says that the club has none, so it doesn't clash with another row's.
fn Reading.add_detail(edit self, detail: Detail, row: Row, order: DateOrder) {
  proved require row.detail() == detail

  // The club's name and founders' date never become members.
  claim identical(self, Reading { ..old self, details: @details, detail_rows: @detail_rows })
  claim @detail_rows == old @detail_rows + Int(succeeds)
  claim if succeeds { row.agrees_with(@details, order) }

  // What an earlier row gave is never replaced.
  claim (old @details.name).is_empty() or @details.name == old @details.name
  claim (old @details.founders_by) is none or @details.founders_by == old @details.founders_by

  match detail {
    :club_name => {
      name = row.club_name()
      if @details.name.is_empty() {
        @details.name = name
      } else if not name.is_empty() and key_of(name) != key_of(@details.name) {
        fail Fault.two_names(@details.name, name)
      }
    }
    :founders_by => {
      if date_in(row.left, order)?.day_number() is some(day) {
        if @details.founders_by is some(first) and first != day {
          fail Fault.two_founders_dates(first, day)
        }

        @details.founders_by = day
      }
    }
  }

  @detail_rows += 1
}

fn Reading.add_row(edit self, row: Row, order: DateOrder, onto: Roll, today: Day) {
  claim @added + @repeated == old @added + old @repeated + Int(succeeds)
  claim @problems == old @problems and @details == old @details and @detail_rows == old @detail_rows
  claim if succeeds { row.is_on(@roll, order) }
  claim keeps_spells(old @roll, @roll)
  claim every key: Text {
    if repeats_no_joining(onto.dates_under(key), (old @roll).dates_under(key)) {
      repeats_no_joining(onto.dates_under(key), @roll.dates_under(key))
    }
  }

  // Only a row that's counted as added changes the roll.
  claim @added > old @added or @roll == old @roll

  if row.has_titles() and row.misplaced_column() is some(fault) { fail fault }
  dates = row.dates(order)
  spec their_key = key_of(tidy(row.name))
  prove row.given(order) == dates
  if updated_spell(onto, row.name, dates) is some(known) { fail Fault.other_leaving(known) }
  enter(edit @roll, row.name, dates, today) catch mistake {
    if not (mistake is :overlap(clash) and clash.existing.dates() == dates) {
      fail Fault.refused(mistake)
    }

    prove @roll.dates_under(their_key).has(dates)
    @repeated += 1
    return
  }

  prove @roll.dates_under(their_key)
    .all(it => it == dates or (old @roll).dates_under(their_key).has(it))
  prove every key: Text {
    key == their_key or @roll.dates_under(key) == (old @roll).dates_under(key)
  }

  @added += 1
}

// Two spells can fit in one rough year, so the roll itself might take an update for a return.
fn updated_spell(members: Roll, name: Str, dates: Dates) -> Overlap? {
  spec earlier = members.dates_under(key_of(tidy(name)))
  claim (result is none) == (earlier.has(dates) or earlier.all(it => it.joined != dates.joined))

  person = try members.find(tidy(name))
  if person.dates().has(dates) { return none }
  existing = try person.spells.first_where(spell => spell.dates().joined == dates.joined)
  Overlap { name: person.name, existing }
}

fn Row.dates(self, order: DateOrder) -> Dates {
  Dates { joined: when_in(@joined, order), left: when_in(@left, order) }
}

fn when_in(cell: Str, order: DateOrder) -> When {
  read_when(cell, order) else fail Fault.not_a_date(cell)
}

fn date_in(cell: Str, order: DateOrder) -> Date? {
  if cell.is_empty() { return none }
  date = read_date(cell, order) else fail Fault.not_a_full_date(cell)
  date
}
