import ./days { day_of }
import ./helpers { Entry, Truth, now, one_life, roll_kept_of, roll_of }
import ./person { Spell }

fn read_afresh(text: Str) -> Reading { read_sheet(text, :day_first, Roll(), now) }

test "a club reads back from its sheet" (
  entries: List<Entry>,
  odd_name: Text,
  club_name: Text,
  founders_by: Day?,
) {
  var members = roll_of(entries)
  enter(edit members, odd_name, Dates { joined: :day(0) }, now) catch _ { return }
  original = Club { name: tidy(club_name), founders_by, roll: members }
  reading = read_sheet(sheet_of(original), each(:day_first, :month_first), Roll(), now)
  expect reading.problems.is_empty() and reading.applied_to(Club {}) == original
}

test "a club with rough dates reads back from its sheet, and then adds nothing to itself" (
  drawn: List<List<Truth>>,
  order: DateOrder,
) {
  members = roll_kept_of(drawn.map(truths => one_life(truths)))
  text = sheet_of(Club { roll: members })
  expect read_sheet(text, order, Roll(), now).roll == members
  again = read_sheet(text, order, members, now)
  expect again.roll == members and again.problems.is_empty() and again.rejoining.is_empty()
  expect again.repeated == members.people.values().sum(member => member.spells.size)
}

test "a row that repeats the same dates is skipped, however they're spelled" {
  reading = read_afresh("Al,May 1981,?\nAl,5/1981,died\nBo,1980,1980\nBo,1980,1980")
  expect (reading.added, reading.repeated) == (2, 2) and reading.rejoining.is_empty()
}

test "a counted day isn't taken for a repeat of the rough date" {
  reading = read_afresh("Al,1980,1990\nAl,1980-07-01,1990-07-01")
  expect reading.repeated == 0 and reading.problems.size == 1
}

test "the founders' date has to be a full one" {
  cell = each("1980", "May 1980", "?")
  expect read_afresh(",Founders joined by,{cell}").problems.map(it => it.fault)
    == [Fault.not_a_full_date(cell)]
}

test "awkward names survive the trip" {
  name = each(
    "=1+1",
    `Lee, Ann "Nan"`,
    "Name",
    "007",
    "'t Hooft",
    "'=1",
    "a;b;c;d",
    "a|b|c|d",
    "山田\u{3000}会",
    "Club name",
    "Founders joined by",
  )
  var original = Club { name, founders_by: each(day_of(0), day_of(87), day_of(9999, 12, 31)) }
  if each(true, false) { original.roll.add(tidy(name), Spell { joined: 0 }) }
  expect read_afresh(sheet_of(original)).applied_to(Club {}) == original
}

test "a download is one table of three columns" {
  var original = Club { name: "Oars, Old & New", founders_by: day_of(2000, 3, 1) }
  original.roll.add("Ann", Spell { joined: day_of(2000), left: day_of(2004) })
  expect sheet_of(original).split_text("\r\n").list() == [
    "\u{feff}Name,Joined,Left",
    `,Club name,"Oars, Old & New"`,
    ",Founders joined by,2000-03-01",
    "Ann,2000-01-01,2004-01-01",
    "",
  ]
}

test "an earlier download has only members, whatever they're called" {
  text = "\u{feff}Name,Joined,Left\r\nClub name,1990-01-01,\r\nFounders joined by,1991-01-01,\r\n"
  named = Club { name: "Larks", founders_by: day_of(1995) }
  imported = read_afresh(text).applied_to(named)
  expect imported.details() == named.details() and imported.roll.people.size == 2
}

type Choice = Int where 0 <= it <= 1

test "downloads that are put together are reported just if their names or dates differ" (
  clubs: List<(Choice?, Choice?)>,
) {
  sheets = clubs.map(((name, day)) => sheet_of(Club {
    name: name.map(it => "Club {it}") else "",
    founders_by: day.map(it => Day(it)),
  }))

  (names, days) = (clubs.filter_map(it => it.0), clubs.filter_map(it => it.1))
  reading = read_afresh(sheets.join("\n"))
  expect reading.problems.is_empty() == (Set.of(names).size < 2 and Set.of(days).size < 2)
  expect reading.details.name == (names.first().map(it => "Club {it}") else "")
  expect reading.details.founders_by == days.first().map(it => Day(it))
  expect reading.roll == Roll()
}

test "reading a sheet twice doubles nobody" (entries: List<Entry>) {
  members = roll_of(entries)
  reading = read_sheet(sheet_of(Club { roll: members }), :month_first, members, now)
  expect reading.roll == members and reading.added == 0 and reading.problems.is_empty()
}

test "pasted cells need no heading, and may have commas, blank rows and more columns" {
  reading = read_afresh("Lee, Ann\tMay 1, 1990\t2/6/1995\tAlto\n\t\t\nlee, ann\t2001-01-01\n")
  expect reading.added == 2 and reading.problems.is_empty()
  expect reading.roll.by_seniority()[0].spells == [
    Spell { joined: day_of(1990, 5, 1), left: day_of(1995, 6, 2) },
    Spell { joined: day_of(2001) },
  ]
}

test "each bad row is reported, and an unreadable leaving date isn't taken as staying" {
  reading = read_afresh("Ann,unknown\nBo,1990-01-01,1995-96\n\nCy\nDi,1990-01-01\n\"Ed,1990-01-01")
  expect reading.added == 1
  expect reading.problems == [
    Problem { line: 1, name: "Ann", fault: :refused(:unknown_joining) },
    Problem { line: 2, name: "Bo", fault: :not_a_date("1995-96") },
    Problem { line: 4, name: "Cy", fault: :refused(:no_joining_date) },
    Problem { line: 6, name: "", fault: :broken_quotes },
  ]
}

expect read_afresh("Name,Born,Joined").problems.map(it => it.fault) == [Fault.not_a_date("Born")]

test "a member whose joining is told in words is reported, and not taken for a heading" {
  (above, line) = each(("", 1), ("Name,Joined,Left\n", 2), ("Bo,1990-01-01,\n", 2))
  (joined, left) = each(
    ("from the start", "1999-05-01"),
    ("from the start", ""),
    ("from the start", "left"),
    ("joined at school", "still here"),
    ("Start", ""),
    ("since", "1999-05-01"),
  )
  expect read_afresh("{above}Ann,{joined},{left}").problems
    == [Problem { line, name: "Ann", fault: :not_a_date(joined) }]
}

test "the usual headings are passed over, even where two sheets have been put together" {
  heading = each(
    "Name,Joined",
    "FULL NAME,Date joined (dd/mm/yyyy),Date left (dd/mm/yyyy),Notes",
    "Name,Joined,Left,Joining fee,Date of birth,Date",
    "member_name,start_date,end_date",
    "Who,Since,",
    "Singer,From,To",
    ",Date of joining,Date of leaving",
  )
  reading = read_afresh("{heading}\nAnn,1990-01-01\n{heading}\nBo,1991-01-01")
  expect reading.added == 2 and reading.problems.is_empty()
}

test "a column of renewals isn't read as departures" {
  reading = read_afresh("Name,Joined,Renewed\nAnn,1990-01-01,2019-01-01")
  expect reading.problems.map(problem => problem.line) == [1]
}

test "a heading is reported with the title that's out of place" {
  (heading, fault) = each(
    ("FULL NAME,Date joined (dd/mm/yyyy),Notes", Fault.not_for_leaving("Notes")),
    ("Name,Joined,,Left", Fault.unread_dates("Left")),
    ("Name,Joined,Left,Re-joined (dd/mm/yyyy)", Fault.unread_dates("Re-joined (dd/mm/yyyy)")),
    ("Name,Joined,Left,Joined 2,Left 2", Fault.unread_dates("Joined 2")),
  )
  expect read_afresh(heading).problems.map(problem => problem.fault) == [fault]
}

test "a cell with nothing but a space is empty" {
  space = each(" ", "\u{a0}", "\u{3000}")
  reading = read_afresh("Ann,1990-01-01,{space}\n{space},{space},{space},{space}")
  expect reading.added == 1 and reading.problems.is_empty()
}

test "a row that has slipped to the right isn't taken for a blank" {
  expect read_afresh("Bo,1990-01-01\n,,,Ann,1990-01-01\n, ,,, ").problems
    == [Problem { line: 2, name: "", fault: :refused(:no_name) }]
}

test "two ditto marks don't hide the row between them" {
  reading = read_afresh("Ann,1990-01-01,,Alto\nBo,1991-01-01,,\"\nCy,1992-01-01,,\"\nDi,1993-01-01")
  expect reading.problems == [Problem { line: 2, name: "", fault: :broken_quotes }]
}

type Line = heading | empty | empty_cells | member(Entry) | vague(Entry) | nameless(Entry)

fn cells_of(line: Line) -> List<Text> {
  match line {
    :heading => ["Name", "Joined", "Left"]
    :empty => []
    :empty_cells => ["", " ", ""]
    :member(entry) => [entry.name(), "{date_of(entry.spell().joined)}", leaving_cell(entry)]
    :vague(entry) => [entry.name(), "from the start", leaving_cell(entry)]
    :nameless(entry) => ["", "{date_of(entry.spell().joined)}", leaving_cell(entry)]
  }
}

fn leaving_cell(entry: Entry) -> Text { entry.spell().left.map(day => "{date_of(day)}") else "" }

fn spells_on(members: Roll) -> List<(Text, Spell)> {
  members.by_seniority().flat_map(member => member.spells.map(spell => (copy member.name, spell)))
}

fn share_a_day(a: Spell, b: Spell) -> Bool {
  max(a.joined, b.joined) < min(a.left else now, b.left else now)
}

// The lines come twice, so that many are repeats.
test "each row is added, repeated or reported, as in a plain list" (
  earlier: List<Entry>,
  lines: List<Line>,
) {
  separator = each(",", ";", "\t")
  var text = "", kept = spells_on(roll_of(earlier)), added = 0, repeated = 0, reported = List<Int>()
  for at, line in lines + lines {
    text += "{cells_of(line).join(separator)}\r\n"
    if line is :heading | :empty | :empty_cells { continue }
    :member(entry) = line else {
      reported.push(at + 1)
      continue
    }

    if kept.has((entry.name(), entry.spell())) {
      repeated += 1
    } else if kept.any(
      ((name, spell)) => name == entry.name() and share_a_day(spell, entry.spell())
    ) {
      reported.push(at + 1)
    } else {
      kept.push((entry.name(), entry.spell()))
      added += 1
    }
  }

  reading = read_sheet(text, :day_first, roll_of(earlier), now)
  expect reading.added == added and reading.repeated == repeated
  expect reading.problems.map(problem => Int(problem.line)) == reported
  expect Set.of(spells_on(reading.roll)) == Set.of(kept)

  gainers = Set.of(kept[kept.size - added..].map(it => copy it.0))
  rejoining = gainers.keys().filter(name => kept.count(it => it.0 == name) > 1)
  expect reading.rejoining.sorted() == rejoining.sorted()
}

// A cell as someone might type it, with no thought for what quotes mean in a CSV file.
table Typing   | before: Str | after: Str {
  plain        | ""          | ""
  quoted       | "\""        | "\""
  never_closed | "\""        | ""
  never_opened | ""          | "\""
}

data TypedRow { name: Typing, note: Typing, has_note: Bool, is_vague: Bool }

test "stray quotes never lose a line without a word" (rows: List<TypedRow>) {
  (separator, ending) = (each(",", ";", "\t"), each("\n", "\r\n", "\r"))
  vague = each("1990", "May 1990", "90")
  var text = "Name{separator}Joined{separator}Left{separator}Notes{ending}"
  for at, row in rows {
    // With no note, a lone quote is a ditto mark.
    note = if row.has_note { "Alto" } else { "" }
    cells: List<Text> = [
      "{row.name.before}Member {at}{row.name.after}",
      if row.is_vague { vague } else { "1990-01-01" },
      "",
      "{row.note.before}{note}{row.note.after}",
    ]
    text += "{cells.join(separator)}{ending}"
  }

  reading = read_afresh(text)
  expect reading.added == rows.size or not reading.problems.is_empty()
}

test "stray quotes don't hide a row whose date is rough" {
  joined = each("1991", "May 1991", "5/1991")
  reading = read_afresh("Ann,1990,,\"Alto\nBo,{joined},,Bass\"\nCy,1992")
  expect reading.problems == [Problem { line: 1, name: "", fault: :broken_quotes }]
}

test "a cell may still have several lines" {
  separator = each(",", "\t")
  cells = ["\"Ann\nLee\"", "1990-01-01", "", "\"Flat 2, 10 High Street\nLeeds, LS1 4AB\""]
  reading = read_afresh("Name{separator}Joined\n{cells.join(separator)}")
  expect reading.problems.is_empty() and reading.roll.find("Ann Lee") is not none
}

table Column  | title: Str           | cell: Str {
  departure   | "Date left"          | "1995-01-01"
  resignation | "Resigned"           | "1995-01-01"
  comeback    | "Rejoined"           | "2000-01-01"
  renewal     | "Renewal date"       | "2019-01-01"
  attendance  | "Last attended"      | "2019-06-01"
  notes       | "Notes"              | ""
  reason      | "Reason for leaving" | ""
}

test "under any heading, dates are read as it describes them or the sheet is reported" (
  columns: List<Column>,
) {
  (titles, cells) = (columns.map(it => Text(it.title)), columns.map(it => Text(it.cell)))
  reading = read_afresh("Name,Joined,{titles.join(",")}\nAnn,1990-01-01,{cells.join(",")}")

  // Other columns do no harm once the leaving dates are in their place.
  if columns.first() is some(:departure | :resignation)
      and not columns[1..].any(it => it is :departure | :resignation | :comeback) {
    expect reading.problems.is_empty()
  }

  if not reading.problems.is_empty() { return }
  has_left = columns.any(it => it is :departure | :resignation)
  first = Spell { joined: day_of(1990), left: if has_left { day_of(1995) } else { none } }
  later: List<Spell> = if columns.has(:comeback) { [Spell { joined: day_of(2000) }] } else { [] }
  expect reading.roll.find("Ann")?.spells == [first] + later
}

type Mark = Int where 0 <= it <= 11

fn punctuated(marks: [Mark]) -> Text {
  tidy(marks.map(at => "{Char(`",;|'=-+@ a1`[at])}").join(""))
}

test "names that are mostly punctuation survive the trip" (
  name: List<Mark>,
  members: List<List<Mark>>,
) {
  var original = Club { name: punctuated(name) }
  for member in members {
    enter(edit original.roll, punctuated(member), Dates { joined: :day(0) }, now) catch _ {
      continue
    }
  }

  reading = read_afresh(sheet_of(original))
  expect reading.problems.is_empty() and reading.applied_to(Club {}) == original
}

// These are ways that a spreadsheet or a secretary writes a date, whether or not an import reads
// it.
fn spellings(date: Date) -> List<Text> {
  (day, month, year) = (date.day, date.month, date.year)
  (name, short) = (time.month_names[month - 1], (year % 100).zero_pad(2))
  [
    "{date}", " {year} ", "{name} {year}", "{month}/{year}", "{day}.{month}.{year}",
    "{month}/{day}/{year}", "{day} {name} {year}", "{date} 00:00:00", "back in {year}",
    "{year}-{short}", "{day}/{month}/{short}", "{month}/{day}/{short} ", "{name[..3]}-{short}",
  ]
}

type Letter = u8 where 'a' <= it <= 'z'
type LaterPlace = Int where 0 <= it <= 3
type RecentDay = Int where -60_000 <= it <= 40_000

test "a date in a later column is pointed out, however it's written and whatever its title" (
  day: RecentDay,
  place: LaterPlace,
  letters: List<Letter>?,
  order: DateOrder,
) {
  title = letters.map(drawn => "X" + drawn.map(letter => "{Char(letter)}").join(""))
  gap = "\t".repeat(place)
  heading = title.map(it => "Name\tJoined\tLeft\t{gap}{it}\n") else ""
  for cell in spellings(date_of(day)) {
    text = "{heading}Ann\t1980\t1985\nBo\t1980\t1985\t{gap}{cell}\nCy\t1980\t\t{gap}{cell}"
    reading = read_sheet(text, order, Roll(), now)
    expect reading.unread == [UnreadColumn { number: place + 4, title: title else "" }]
    expect reading.added == 3 and reading.problems.is_empty()

    // It's still pointed out when the rows are only repeats.
    expect read_sheet(text, order, reading.roll, now).unread == reading.unread
  }
}

test "any date that an import could read is pointed out in a later column" (when: When) {
  expect read_afresh("Ann,1980,,{write_when(when)}").unread.is_empty()
    == (when is :blank | :unknown)
}

test "other things with digits aren't taken for dates" {
  for cell in [
    "", "died", "42", "12.50", "£25", "01132345678", "0113 234 5678", "555-1234", "12 High St",
    "Flat 12", "LS1 4AB", "10:30",
  ] {
    expect read_afresh("Name,Joined,Left,Subs 2019\nAnn,1980,,{cell}").unread.is_empty()
  }
}

test "a later title is reported if it's about a joining or a leaving, and not otherwise" {
  for event in ["joined", "Rejoined", "Came back", "Returned", "Left", "Retired", "Resigned"] {
    for title in ["{event}", "Year {event}", "{event} 2nd time", "{event} again (month)"] {
      reading = read_afresh("Name,Joined,Left,{title}\nAnn,1980,,1990")
      expect reading.problems.map(it => it.fault) == [Fault.unread_dates(title)]
      expect reading.unread.is_empty()
    }
  }

  for title in ["Year", "Month", "Time", "Finish time", "Member", "Second", "Year of birth"] {
    expect read_afresh("Name,Joined,Left,{title}\nAnn,1980,,1990").problems.is_empty()
  }
}

const leaving_titles = [
  "Left", "TO", "Until", "Year left", "Date of leaving", "Resigned", "Left on", "end_date",
  "EndDate", "Departure", "Membership ended", "Member until", "Left the club", "Left/died",
  "Left (dd/mm/yyyy)", "Left [if known]", "Retired or resigned", "Left?",
]

type TitlePlace = Int where 0 <= it <= 2

test "one strange word gets a third title reported, unless it's in brackets" (
  letters: List<Letter>,
  place: TitlePlace,
) {
  // No usual word has a z, but this may be glued to one.
  strange = letters.map(letter => "{Char(letter)}").join("") + "z"
  for title in leaving_titles {
    for accepted in ["{title}", "{title} ({strange})", "[{strange}] {title}"] {
      expect read_afresh("Name,Joined,{accepted}").problems.is_empty()
    }

    other = ["{strange} {title}", "{title} {strange}", "{title}{strange}"][place]
    expect read_afresh("Name,Joined,{other}").problems.map(it => it.fault)
      == [Fault.not_for_leaving(other)]
  }
}

test "a third title needs a word that tells of leaving" {
  for title in ["Date", "Year", "Member", "Department", "Up to date", "(left)", "Joined", "?"] {
    expect read_afresh("Name,Joined,{title}").problems.map(it => it.fault)
      == [Fault.not_for_leaving(title)]
  }
}

test "a row with a known joining and any other leaving is reported, wherever it is in the sheet" (
  truths: List<Truth>,
  other: Truth,
) {
  life = one_life(truths)
  members = roll_kept_of([life])
  known = life.map(truth => truth.dates())
  for dates in known {
    updated = Dates { ..dates, left: other.dates().left }
    row = "MEMBER 0,{write_when(updated.joined)},{write_when(updated.left)}"
    download = sheet_of(Club { roll: members })
    for text in ["{row}\n{download}", "{download}{row}"] {
      reading = read_sheet(text, :day_first, members, now)
      expect reading.roll == members and reading.rejoining.is_empty()
      expect reading.problems.size == Int(not known.has(updated))
      expect reading.repeated == life.size + Int(known.has(updated))
    }
  }
}
