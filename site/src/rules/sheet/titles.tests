import ../days { day_of }
import ../helpers { Letter }
import ../person { Spell }
import ./reading { Fault, Problem, read_afresh }

// Which rows are headings.

test "the usual headings are passed over, even where two sheets have been put together" {
  heading = each(
    "Name,Joined",
    "FULL NAME,Date joined (dd/mm/yyyy),Date left (dd/mm/yyyy),Notes",
    "Name,Joined,Left,Joining fee,Date of birth,Date",
    "member_name,start_date,end_date",
    "Who,Since,",
    "Singer,From,To",
    ",Date of joining,Date of leaving",
  )
  reading = read_afresh("{heading}\nAnn,1990-01-01\n{heading}\nBo,1991-01-01")
  expect reading.added == 2 and reading.problems.is_empty()
}

test "a member whose joining is told in words is reported, and not taken for a heading" {
  (above, line) = each(("", 1), ("Name,Joined,Left\n", 2), ("Bo,1990-01-01,\n", 2))
  (joined, left) = each(
    ("from the start", "1999-05-01"),
    ("from the start", ""),
    ("from the start", "left"),
    ("joined at school", "still here"),
    ("Start", ""),
    ("since", "1999-05-01"),
  )
  expect read_afresh("{above}Ann,{joined},{left}").problems
    == [Problem { line, name: "Ann", fault: :not_a_date(joined) }]
}

expect read_afresh("Name,Born,Joined").problems.map(it => it.fault) == [Fault.not_a_date("Born")]

// The third title.

test "a column of renewals isn't read as departures" {
  reading = read_afresh("Name,Joined,Renewed\nAnn,1990-01-01,2019-01-01")
  expect reading.problems.map(problem => problem.line) == [1]
}

test "a third title needs a word that tells of leaving" {
  for title in ["Date", "Year", "Member", "Department", "Up to date", "(left)", "Joined", "?"] {
    expect read_afresh("Name,Joined,{title}").problems.map(it => it.fault)
      == [Fault.bad_title(:third(title))]
  }
}

const leaving_titles = [
  "Left", "TO", "Until", "Year left", "Date of leaving", "Resigned", "Left on", "end_date",
  "EndDate", "Departure", "Membership ended", "Member until", "Left the club", "Left/died",
  "Left (dd/mm/yyyy)", "Left [if known]", "Retired or resigned", "Left?",
]

type TitlePlace = Int where 0 <= it <= 2

test "one strange word gets a third title reported, unless it's in brackets" (
  letters: List<Letter>,
  place: TitlePlace,
) {
  // No usual word has a z, but this may be glued to one.
  strange = letters.map(letter => "{Char(letter)}").join("") + "z"
  for title in leaving_titles {
    for accepted in ["{title}", "{title} ({strange})", "[{strange}] {title}"] {
      expect read_afresh("Name,Joined,{accepted}").problems.is_empty()
    }

    other = ["{strange} {title}", "{title} {strange}", "{title}{strange}"][place]
    expect read_afresh("Name,Joined,{other}").problems.map(it => it.fault)
      == [Fault.bad_title(:third(other))]
  }
}

// Later titles, and whole headings.

test "a later title is reported if it's about a joining or a leaving, and not otherwise" {
  for event in ["joined", "Rejoined", "Came back", "Returned", "Left", "Retired", "Resigned"] {
    for title in ["{event}", "Year {event}", "{event} 2nd time", "{event} again (month)"] {
      reading = read_afresh("Name,Joined,Left,{title}\nAnn,1980,,1990")
      expect reading.problems.map(it => it.fault) == [Fault.bad_title(:later(title))]
      expect reading.unread.is_empty()
    }
  }

  for title in ["Year", "Month", "Time", "Finish time", "Member", "Second", "Year of birth"] {
    expect read_afresh("Name,Joined,Left,{title}\nAnn,1980,,1990").problems.is_empty()
  }
}

test "a heading is reported with the title that's out of place" {
  (heading, fault) = each(
    ("FULL NAME,Date joined (dd/mm/yyyy),Notes", Fault.bad_title(:third("Notes"))),
    ("Name,Joined,,Left", Fault.bad_title(:later("Left"))),
    ("Name,Joined,Left,Re-joined (dd/mm/yyyy)", Fault.bad_title(:later("Re-joined (dd/mm/yyyy)"))),
    ("Name,Joined,Left,Joined 2,Left 2", Fault.bad_title(:later("Joined 2"))),
  )
  expect read_afresh(heading).problems.map(problem => problem.fault) == [fault]
}

table Column  | title: Str           | cell: Str {
  departure   | "Date left"          | "1995-01-01"
  resignation | "Resigned"           | "1995-01-01"
  comeback    | "Rejoined"           | "2000-01-01"
  renewal     | "Renewal date"       | "2019-01-01"
  attendance  | "Last attended"      | "2019-06-01"
  notes       | "Notes"              | ""
  reason      | "Reason for leaving" | ""
}

test "under any heading, dates are read as it describes them or the sheet is reported" (
  columns: List<Column>,
) {
  (titles, cells) = (columns.map(it => Text(it.title)), columns.map(it => Text(it.cell)))
  reading = read_afresh("Name,Joined,{titles.join(",")}\nAnn,1990-01-01,{cells.join(",")}")

  // Other columns do no harm once the leaving dates are in their place.
  if columns.first() is some(:departure | :resignation)
      and not columns[1..].any(it => it is :departure | :resignation | :comeback) {
    expect reading.problems.is_empty()
  }

  if not reading.problems.is_empty() { return }
  has_left = columns.any(it => it is :departure | :resignation)
  first = Spell { joined: day_of(1990), left: if has_left { day_of(1995) } else { none } }
  later: List<Spell> = if columns.has(:comeback) { [Spell { joined: day_of(2000) }] } else { [] }
  expect reading.roll.find("Ann")?.spells == [first] + later
}
