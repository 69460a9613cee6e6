test "a date that can only mean one day reads the same in either order" {
  text =
    each("1987-04-03", "1987/4/3", "3 Apr 1987", "3rd April 1987", "April 3, 1987", "03-APR-1987")
  expect read_date(text, each(DateOrder.day_first, DateOrder.month_first)) == Date.of(1987, 4, 3)
}

test "the order decides a date that could mean two" {
  expect read_date("3/4/1987", :day_first) == Date.of(1987, 4, 3)
  expect read_date("3.4.1987", :month_first) == Date.of(1987, 3, 4)
}

test "nothing is guessed" {
  text = each("", "1987", "May 1987", "3/4/87", "4/13/1987", "29 Feb 1987", "3 Ju 1987")
  expect read_date(text, :day_first) is none
}

expect read_date("June 21st 1987", :day_first) == Date.of(1987, 6, 21)

test "any space may come between a date's parts" {
  for code in 0..0x10000 {
    if Char.of(code) is some(space) and space.is_space() {
      expect read_date("3{space}April{space}1987", :day_first) == Date.of(1987, 4, 3)
    }
  }
}

test "a year, a month and an unknown day are read as they're written" {
  (text, when) = each(
    (" 1980\u{a0}", When.year(1980)),
    ("May 1981", When.month(1981, 5)),
    ("5/1981", When.month(1981, 5)),
    ("05.1981", When.month(1981, 5)),
    ("SEPT. 1981", When.month(1981, 9)),
    ("1981 May", When.month(1981, 5)),
    ("?", When.unknown),
    ("UNKNOWN", When.unknown),
    ("Died", When.unknown),
    ("deceased", When.unknown),
    (" ", When.blank),
  )
  expect read_when(text, each(DateOrder.day_first, DateOrder.month_first)) == when
}

test "a season, a span of years or a short year is not a rough date" {
  for text in [
    "2004-05", "2004/5", "2004-2005", "04/05", "1980-", "-1980", "+980", "80", "19800", "1980s",
    "1980?", "13/1981", "0/1981", "May 81", "3 May", "May", "died 1990", "31 Feb 1981",
  ] {
    expect read_when(text, :day_first) is none
  }
}

test "a full date can be typed as eight digits, though a spreadsheet's number isn't one" {
  expect read_typed("03041987", :day_first) == read_when("1987-04-03", :day_first)
  expect read_typed("03041987", :month_first) == read_when("1987-03-04", :day_first)
  expect read_typed("19870403", :day_first) is none and read_when("03041987", :day_first) is none
}

test "any date reads back as it was written" (when: When, order: DateOrder) {
  expect read_when(write_when(when), order) == when
}
