// Reads a date as a spreadsheet may have it.
import time { Date }
import unicode

// This decides only a date such as 3/4/1987, which could be either.
pub table DateOrder | label: Str {
  day_first         | "3 April 1987"
  month_first       | "March 4, 1987"
}

// The year has to have four digits, since a club may well be over a century old.
pub fn read_date(text: Str, order: DateOrder) -> Date? {
  var spaced = text.lower_ascii()
  for mark in ["-", "/", ".", ","] { spaced = spaced.replace(mark, " ") }

  [first, second, third] = unicode.words(spaced) else return none
  if first.size == 4 and first.to_int() is not none { return date_from(first, second, third) }
  if third.size != 4 { return none }
  is_month_first =
    month_named(first) is not none or (month_named(second) is none and order == :month_first)
  if is_month_first { date_from(third, first, second) } else { date_from(third, second, first) }
}

fn date_from(year: Str, month: Str, day: Str) -> Date? {
  Date.of(try year.to_int(), try (month_named(month) else month.to_int()), try day_numbered(day))
}

fn month_named(word: Str) -> Int? {
  if word.size < 3 { return none }
  time.month_names.find_where(name => name.lower_ascii().starts_with(word)).map(at => Int(at) + 1)
}

fn day_numbered(word: Str) -> Int? {
  for ending in ["st", "nd", "rd", "th"] {
    if word.strip_suffix(ending) is some(digits) { return digits.to_int() }
  }

  word.to_int()
}

test "a date that can only mean one day reads the same in either order" {
  text =
    each("1987-04-03", "1987/4/3", "3 Apr 1987", "3rd April 1987", "April 3, 1987", "03-APR-1987")
  expect read_date(text, each(DateOrder.day_first, DateOrder.month_first)) == Date.of(1987, 4, 3)
}

test "the order decides a date that could mean two" {
  expect read_date("3/4/1987", :day_first) == Date.of(1987, 4, 3)
  expect read_date("3.4.1987", :month_first) == Date.of(1987, 3, 4)
}

test "nothing is guessed" {
  text = each("", "1987", "May 1987", "3/4/87", "4/13/1987", "29 Feb 1987", "3 Ju 1987")
  expect read_date(text, :day_first) is none
}

expect read_date("June 21st 1987", :day_first) == Date.of(1987, 6, 21)

test "any space may come between a date's parts" {
  for code in 0..0x10000 {
    if Char.of(code) is some(space) and space.is_space() {
      expect read_date("3{space}April{space}1987", :day_first) == Date.of(1987, 4, 3)
    }
  }
}
