import time { Date }
import ../days { date_of }
import ../helpers { Letter, now }
import ../roll { Roll }
import ../when { When }
import ../written_date { DateOrder, write_when }
import ./reading { read_afresh, read_sheet }

test "any date that an import could read is pointed out in a later column" (when: When) {
  expect read_afresh("Ann,1980,,{write_when(when)}").unread.is_empty()
    == (when is :blank | :unknown)
}

test "other things with digits aren't taken for dates" {
  for cell in [
    "", "died", "42", "12.50", "£25", "01132345678", "0113 234 5678", "555-1234", "12 High St",
    "Flat 12", "LS1 4AB", "10:30",
  ] {
    expect read_afresh("Name,Joined,Left,Subs 2019\nAnn,1980,,{cell}").unread.is_empty()
  }
}

// These are ways that a spreadsheet or a secretary writes a date, whether or not an import reads
// it.
fn spellings(date: Date) -> List<Text> {
  (day, month, year) = (date.day, date.month, date.year)
  (name, short) = (time.month_names[month - 1], (year % 100).zero_pad(2))
  [
    "{date}", " {year} ", "{name} {year}", "{month}/{year}", "{day}.{month}.{year}",
    "{month}/{day}/{year}", "{day} {name} {year}", "{date} 00:00:00", "back in {year}",
    "{year}-{short}", "{day}/{month}/{short}", "{month}/{day}/{short} ", "{name[..3]}-{short}",
  ]
}

type LaterPlace = Int where 0 <= it <= 3

type RecentDay = Int where -60_000 <= it <= 40_000

test "a date in a later column is pointed out, however it's written and whatever its title" (
  day: RecentDay,
  place: LaterPlace,
  letters: List<Letter>?,
  order: DateOrder,
) {
  title = letters.map(drawn => "X" + drawn.map(letter => "{Char(letter)}").join(""))
  gap = "\t".repeat(place)
  heading = title.map(it => "Name\tJoined\tLeft\t{gap}{it}\n") else ""
  for cell in spellings(date_of(day)) {
    text = "{heading}Ann\t1980\t1985\nBo\t1980\t1985\t{gap}{cell}\nCy\t1980\t\t{gap}{cell}"
    reading = read_sheet(text, order, Roll(), now)
    expect reading.unread == [UnreadColumn { number: place + 4, title: title else "" }]
    expect reading.added == 3 and reading.problems.is_empty()

    // It's still pointed out when the rows are only repeats.
    expect read_sheet(text, order, reading.roll, now).unread == reading.unread
  }
}
