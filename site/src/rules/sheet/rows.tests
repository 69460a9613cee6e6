import ../days { day_of }
import ../person { Spell }
import ./reading { Problem, read_afresh }

test "pasted cells need no heading, and may have commas, blank rows and more columns" {
  reading = read_afresh("Lee, Ann\tMay 1, 1990\t2/6/1995\tAlto\n\t\t\nlee, ann\t2001-01-01\n")
  expect reading.added == 2 and reading.problems.is_empty()
  expect reading.roll.by_seniority()[0].spells == [
    Spell { joined: day_of(1990, 5, 1), left: day_of(1995, 6, 2) },
    Spell { joined: day_of(2001) },
  ]
}

test "a cell with nothing but a space is empty" {
  space = each(" ", "\u{a0}", "\u{3000}")
  reading = read_afresh("Ann,1990-01-01,{space}\n{space},{space},{space},{space}")
  expect reading.added == 1 and reading.problems.is_empty()
}

test "a row that has slipped to the right isn't taken for a blank" {
  expect read_afresh("Bo,1990-01-01\n,,,Ann,1990-01-01\n, ,,, ").problems
    == [Problem { line: 2, name: "", fault: :refused(:no_name) }]
}

// Quotes.

test "a cell may still have several lines" {
  separator = each(",", "\t")
  cells = ["\"Ann\nLee\"", "1990-01-01", "", "\"Flat 2, 10 High Street\nLeeds, LS1 4AB\""]
  reading = read_afresh("Name{separator}Joined\n{cells.join(separator)}")
  expect reading.problems.is_empty() and reading.roll.find("Ann Lee") is not none
}

test "two ditto marks don't hide the row between them" {
  reading = read_afresh("Ann,1990-01-01,,Alto\nBo,1991-01-01,,\"\nCy,1992-01-01,,\"\nDi,1993-01-01")
  expect reading.problems == [Problem { line: 2, name: "", fault: :broken_quotes }]
}

test "stray quotes don't hide a row whose date is rough" {
  joined = each("1991", "May 1991", "5/1991")
  reading = read_afresh("Ann,1990,,\"Alto\nBo,{joined},,Bass\"\nCy,1992")
  expect reading.problems == [Problem { line: 1, name: "", fault: :broken_quotes }]
}

// A cell as someone might type it, with no thought for what quotes mean in a CSV file.
table Typing   | before: Str | after: Str {
  plain        | ""          | ""
  quoted       | "\""        | "\""
  never_closed | "\""        | ""
  never_opened | ""          | "\""
}

data TypedRow { name: Typing, note: Typing, has_note: Bool, is_vague: Bool }

test "stray quotes never lose a line without a word" (rows: List<TypedRow>) {
  (separator, ending) = (each(",", ";", "\t"), each("\n", "\r\n", "\r"))
  vague = each("1990", "May 1990", "90")
  var text = "Name{separator}Joined{separator}Left{separator}Notes{ending}"
  for at, row in rows {
    // With no note, a lone quote is a ditto mark.
    note = if row.has_note { "Alto" } else { "" }
    cells: List<Text> = [
      "{row.name.before}Member {at}{row.name.after}",
      if row.is_vague { vague } else { "1990-01-01" },
      "",
      "{row.note.before}{note}{row.note.after}",
    ]
    text += "{cells.join(separator)}{ending}"
  }

  reading = read_afresh(text)
  expect reading.added == rows.size or not reading.problems.is_empty()
}
