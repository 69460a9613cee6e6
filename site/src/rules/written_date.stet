// Reads a date as a spreadsheet may have it, and writes one so that it reads back.
import time { Date }
import unicode
import ./days { date_of }
import ./when { When }

// This decides only a date such as 3/4/1987, which could be either.
pub table DateOrder | label: Str {
  day_first         | "3 April 1987"
  month_first       | "March 4, 1987"
}

// Reads a joining or a leaving, which may be rough.
pub fn read_when(text: Str, order: DateOrder) -> When? {
  cell = unicode.trim(text).lower_ascii()
  if cell.is_empty() { return :blank }
  if cell is "?" | "unknown" | "died" | "deceased" { return :unknown }
  if year_in(cell) is some(year) { return :year(year) }
  if read_date(cell, order) is some(date) { return :day(date.day_number()) }

  // A number after the year is never a month, since 2004-05 may be a season.
  [first, second] = parts_of(cell) else return none
  (year, month) = if month_named(second) is some(named) {
    (first, named)
  } else {
    (second, try (month_named(first) else first.parse_digits(10)))
  }

  :month(try year_in(year), try time.Month.of(month))
}

// Whether it's a day, a month or a year, in either order.
pub fn reads_as_a_date(text: Str) -> Bool {
  DateOrder.all.any(order => read_when(text, order) is some(:day(_) | :month(_, _) | :year(_)))
}

// A browser's own date field takes 03041987 with no separators, so the form and the editor do too.
pub fn read_typed(text: Str, order: DateOrder) -> When? {
  digits = text.trim()
  if digits.size != 8 or not digits.bytes.all(byte => byte.is_digit()) {
    return read_when(text, order)
  }

  read_when("{digits[..2]}/{digits[2..4]}/{digits[4..]}", order)
}

// This is in English whatever the reader's language, as `read_when` is.
pub fn write_when(when: When) -> Text {
  match when {
    :blank => ""
    :unknown => "Unknown"
    :year(year) => year.zero_pad(4)
    :month(year, month) => "{time.month_names[month - 1]} {year.zero_pad(4)}"
    :day(day) => "{date_of(day)}"
  }
}

fn year_in(word: Str) -> time.Year? {
  if word.size == 4 { time.Year.of(try word.parse_digits(10)) } else { none }
}

fn parts_of(text: Str) -> List<Text> {
  var spaced = text.lower_ascii()
  for mark in ["-", "/", ".", ","] { spaced = spaced.replace(mark, " ") }

  unicode.words(spaced).map(word => Text(word))
}

// The year has to have four digits, since a club may well be over a century old.
pub fn read_date(text: Str, order: DateOrder) -> Date? {
  [first, second, third] = parts_of(text) else return none
  if first.size == 4 and first.to_int() is not none { return date_from(first, second, third) }
  if third.size != 4 { return none }
  is_month_first =
    month_named(first) is not none or (month_named(second) is none and order == :month_first)
  if is_month_first { date_from(third, first, second) } else { date_from(third, second, first) }
}

fn date_from(year: Str, month: Str, day: Str) -> Date? {
  Date.of(try year.to_int(), try (month_named(month) else month.to_int()), try day_numbered(day))
}

fn month_named(word: Str) -> Int? {
  if word.size < 3 { return none }
  time.month_names.find_where(name => name.lower_ascii().starts_with(word)).map(at => Int(at) + 1)
}

fn day_numbered(word: Str) -> Int? {
  for ending in ["st", "nd", "rd", "th"] {
    if word.strip_suffix(ending) is some(digits) { return digits.to_int() }
  }

  word.to_int()
}
