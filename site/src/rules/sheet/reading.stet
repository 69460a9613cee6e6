// Reads a spreadsheet's rows onto the roll, and accounts for each of them.
import time { Date }
import ../club { Club, Details }
import ../days { Day }
import ../entry { Mistake, enter }
import ../names { key_of, tidy }
import ../person { Overlap }
import ../roll { Roll }
import ../when { Dates, When }
import ../written_date { DateOrder, read_date, read_when }
import ./download { Detail }
import ./later_dates { UnreadColumn, dated_columns, may_hold_a_date }
import ./rows { Row, Sheet, split_sheet }
import ./titles { BadTitle, bad_title_in, is_heading_to_skip, looks_like_a_heading }

// Any one of these stops the whole import.
pub type Fault =
  | broken_quotes
  | bad_title(BadTitle)
  | not_a_date(Text)
  | not_a_full_date(Text)
  | two_names(first: Text, second: Text)
  | two_founders_dates(first: Day, second: Day)
  | other_leaving(Overlap)
  | refused(Mistake)

pub data Problem { line: Size, name: Text, fault: Fault }

// A member's row can read just like a heading, so the secretary is shown each one that's skipped.
pub data Heading { line: Size, name: Text }

// `roll` has the sheet's rows added. A row that was on it already is one of the `repeated`.
// `details` are what the `detail_rows` say of the club. An earlier download has no such rows.
// Namesakes look just like someone who came back, so the secretary is shown who's `rejoining`.
// No list of titles is complete, so they're also shown each column whose dates go `unread`.
// Those are only notices, and nothing but `problems` stops an import.
pub data Reading {
  roll: Roll,
  added: Size = 0,
  repeated: Size = 0,
  detail_rows: Size = 0,
  details: Details = Details { name: "", founders_by: none },
  rejoining: List<Text> = [],
  headings: List<Heading> = [],
  unread: List<UnreadColumn> = [],
  problems: List<Problem> = [],
}

pub fn Reading.restores(self, onto: Club) -> Bool {
  @detail_rows > 0 and onto.roll.people.is_empty()
}

// Returns what becomes of the club whose roll the sheet was read onto.
pub fn Reading.applied_to(self, onto: Club) -> Club {
  claim result.roll == @roll

  // A club with members keeps its own name and founders' date, and any other takes the sheet's.
  claim result.details()
    == if onto.roll.people.size > 0 or @detail_rows == 0 { onto.details() } else { @details }

  details = if @restores(onto) { @details } else { onto.details() }
  Club { ..onto, name: details.name, founders_by: details.founders_by, roll: @roll }
}

pub fn read_sheet(text: Str, order: DateOrder, onto: Roll, today: Day) -> Reading {
  read_rows(split_sheet(text), order, onto, today)
}

fn read_rows(sheet: Sheet, order: DateOrder, onto: Roll, today: Day) -> Reading {
  // Each row but a heading or a blank is counted once, as added, repeated, a detail or a problem.
  claim result.added + result.repeated + result.detail_rows + result.problems.size
    == sheet.rows.count(row => not row.is_blank and not is_heading_to_skip(row))
      + Int(sheet.broken_at is not none)

  // Nothing is left out unawares: a row that isn't shown to them is on the roll, with its own
  // dates, or else is about the club, and agrees with the details that were read.
  claim every row in sheet.rows {
    row.is_blank
      or result.headings.any(heading => heading.line == row.line)
      or result.problems.any(problem => problem.line == row.line)
      or is_on(row, result.roll, order)
      or agrees_with(row, result.details, order)
  }

  // Nor is a date in a later column. The column is pointed out, or else its heading is reported.
  claim every row in sheet.rows {
    every at, cell in row.later {
      if may_hold_a_date(cell) and not looks_like_a_heading(row) {
        result.unread.any(column => column.number == at + 4)
          or result.problems.any(problem => problem.fault is :bad_title(:later(_)))
      }
    }
  }

  // Two rows never become one person unawares, unless the roll already had both.
  claim every row in sheet.rows {
    every other in sheet.rows {
      if is_on(row, result.roll, order)
          and not is_on(row, onto, order)
          and is_on(other, result.roll, order) {
        key_of(tidy(row.name)) != key_of(tidy(other.name))
          or given(row, order) == given(other, order)
          or (result.roll.people.get(key_of(tidy(row.name))) is some(person)
            and result.rejoining.has(person.name))
      }
    }
  }

  // Just those are named who gain a spell, and then have more than one.
  claim every key, person in result.roll.people {
    result.rejoining.has(person.name)
      == (person.spells.size > 1
        and person.spells.any(spell => not onto.dates_under(key).has(spell.dates())))
  }

  // An updated row is never a return: nobody gains a spell with a joining that they already had.
  claim every key: Text {
    repeats_no_joining(onto.dates_under(key), result.roll.dates_under(key))
  }

  // Every spell that was on the roll still is.
  claim keeps_spells(onto, result.roll)

  var reading = Reading { roll: onto }
  for at, row in sheet.rows {
    invariant every done in sheet.rows[..at] {
      done.is_blank
        or is_heading_to_skip(done)
        or reading.problems.any(problem => problem.line == done.line)
        or is_on(done, reading.roll, order)
        or agrees_with(done, reading.details, order)
    }

    invariant keeps_spells(onto, reading.roll)
    invariant every key: Text {
      repeats_no_joining(onto.dates_under(key), reading.roll.dates_under(key))
    }

    if row.is_blank or is_heading_to_skip(row) { continue }
    {
      if looks_like_a_heading(row) and bad_title_in(row) is some(title) {
        fail Fault.bad_title(title)
      } else if detail_in(row) is some(detail) {
        reading.add_detail(detail, row, order)
      } else {
        reading.add_row(row, order, onto, today)
      }
    } catch fault {
      reading.problems.push(Problem { line: row.line, name: row.name, fault })
    }
  }

  reading.rejoining = reading.roll.rejoined_since(onto)
  reading.headings = sheet.rows
    .filter(row => is_heading_to_skip(row))
    .map(row => Heading { line: row.line, name: row.name })
  if sheet.broken_at is some(line) {
    reading.problems.push(Problem { line, name: "", fault: :broken_quotes })
  }

  reading.unread = dated_columns(sheet.rows)
    .filter(column => not reading.problems.any(it => it.fault == :bad_title(:later(column.title))))
  reading
}

fn Reading.add_row(edit self, row: Row, order: DateOrder, onto: Roll, today: Day) {
  claim @added + @repeated == old @added + old @repeated + Int(succeeds)
  claim @problems == old @problems and @details == old @details and @detail_rows == old @detail_rows
  claim if succeeds { is_on(row, @roll, order) }
  claim keeps_spells(old @roll, @roll)
  claim every key: Text {
    if repeats_no_joining(onto.dates_under(key), (old @roll).dates_under(key)) {
      repeats_no_joining(onto.dates_under(key), @roll.dates_under(key))
    }
  }

  // Only a row that's counted as added changes the roll.
  claim @added > old @added or @roll == old @roll

  dates = dates_in(row, order)
  spec their_key = key_of(tidy(row.name))
  prove given(row, order) == dates
  if updated_spell(onto, row.name, dates) is some(known) { fail Fault.other_leaving(known) }
  enter(edit @roll, row.name, dates, today) catch mistake {
    if not (mistake is :overlap(clash) and clash.existing.dates() == dates) {
      fail Fault.refused(mistake)
    }

    prove @roll.dates_under(their_key).has(dates)
    @repeated += 1
    return
  }

  prove @roll.dates_under(their_key)
    .all(it => it == dates or (old @roll).dates_under(their_key).has(it))
  prove (old @roll).dates_under(their_key).all(it => @roll.dates_under(their_key).has(it))
  prove every key: Text {
    key == their_key or @roll.dates_under(key) == (old @roll).dates_under(key)
  }

  @added += 1
}

// Two spells can fit in one rough year, so the roll itself might take an update for a return.
fn updated_spell(members: Roll, name: Str, dates: Dates) -> Overlap? {
  spec earlier = members.dates_under(key_of(tidy(name)))
  claim (result is none) == (earlier.has(dates) or earlier.all(it => it.joined != dates.joined))

  person = try members.find(tidy(name))
  if person.dates().has(dates) { return none }
  existing = try person.spells.first_where(spell => spell.dates().joined == dates.joined)
  Overlap { name: person.name, existing }
}

fn dates_in(row: Row, order: DateOrder) -> Dates {
  Dates { joined: when_in(row.joined, order), left: when_in(row.left, order) }
}

fn when_in(cell: Str, order: DateOrder) -> When {
  read_when(cell, order) else fail Fault.not_a_date(cell)
}

// A blank value says that the club has none, so it doesn't clash with another row's.
fn Reading.add_detail(edit self, detail: Detail, row: Row, order: DateOrder) {
  proved require detail_in(row) == detail

  // The club's name and founders' date never become members.
  claim identical(self, Reading { ..old self, details: @details, detail_rows: @detail_rows })
  claim @detail_rows == old @detail_rows + Int(succeeds)
  claim if succeeds { agrees_with(row, @details, order) }

  // What an earlier row gave is never replaced.
  claim (old @details.name).is_empty() or @details.name == old @details.name
  claim (old @details.founders_by) is none or @details.founders_by == old @details.founders_by

  match detail {
    :club_name => {
      name = club_name_in(row)
      if @details.name.is_empty() {
        @details.name = name
      } else if not name.is_empty() and key_of(name) != key_of(@details.name) {
        fail Fault.two_names(@details.name, name)
      }
    }
    :founders_by => {
      if date_in(row.left, order)?.day_number() is some(day) {
        if @details.founders_by is some(first) and first != day {
          fail Fault.two_founders_dates(first, day)
        }

        @details.founders_by = day
      }
    }
  }

  @detail_rows += 1
}

fn detail_in(row: Row) -> Detail? {
  if not row.name.is_empty() { return none }
  Detail.all.first_where(detail => row.joined.equals_no_case_ascii(detail.label))
}

// `tidy` would change a wide space, which a club's name may have from the first version.
fn club_name_in(row: Row) -> Text { row.left.words().list().join(" ") }

fn date_in(cell: Str, order: DateOrder) -> Date? {
  if cell.is_empty() { return none }
  date = read_date(cell, order) else fail Fault.not_a_full_date(cell)
  date
}

// The rest of this file is what the claims above are stated in.

spec fn given(row: Row, order: DateOrder) -> Dates? {
  if dates_in(row, order) returns dates { dates } else { none }
}

spec fn is_on(row: Row, members: Roll, order: DateOrder) -> Bool {
  given(row, order) is some(dates) and members.dates_under(key_of(tidy(row.name))).has(dates)
}

spec fn agrees_with(row: Row, details: Details, order: DateOrder) -> Bool {
  match detail_in(row) {
    none => false
    some(:club_name) => {
      name = club_name_in(row)
      name.is_empty()
        or name == details.name
        or (not details.name.is_empty() and key_of(name) == key_of(details.name))
    }
    some(:founders_by) => {
      date_in(row.left, order) returns date
        and (date is none or date?.day_number() == details.founders_by)
    }
  }
}

spec fn keeps_spells(earlier: Roll, later: Roll) -> Bool {
  every key, person in earlier.people {
    every spell in person.spells { later.dates_under(key).has(spell.dates()) }
  }
}

spec fn repeats_no_joining(earlier: [Dates], later: [Dates]) -> Bool {
  later.all(dates => earlier.has(dates) or earlier.all(known => known.joined != dates.joined))
}
