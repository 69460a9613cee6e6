import test_tabs { BrowserTab, becomes_true, css, role }
import ../rules/days { day_of }
import ../rules/person { Spell }
import ../rules/sample { sample_club }
import ../rules/sheet/download { sheet_of }
import ./fixtures {
  choir, club_from, open_choir_roll, open_roll, saved_club, table_rows, tight_dates,
}

with test_tabs

const unreadable =
  "can't be read. Write a day, a month or a year, such as 1987-04-03, May 1987 or 1987."

fn open_import(onto: Club = Club {}) -> BrowserTab {
  tab = open_roll(onto)
  tab.click("Import")
  tab
}

fn problems(tab: BrowserTab) -> List<Text> { tab.texts(css(".problems li")) }

// Rows and their dates.

test "nothing is added until every row can be read" {
  tab = open_import(onto: choir())
  tab.paste("Rows", "Hal\t1/2/2025\nIda\t13/2/2025\t1/3/2026\nDi\t2011-07-01")
  expect problems(tab) == ["Line 2, Ida: “13/2/2025” {unreadable}"]
  expect tab.is_disabled("Add rows")
  tab.type("3/4/1987 means", "3 April 1987")
  expect tab.is_visible("Skipping 1 row already entered.")
  tab.click("Add 2 rows")
  expect table_rows(tab)[7..]
    == ["Hal 2025 Feb 1, 2025 Still here 2.1", "Ida 2025 Feb 13, 2025 Mar 1, 2026 1.0"]
  tab.click("Undo")
  expect table_rows(tab).size == 7
}

test "members who joined from the start hold up the import, and each is shown or counted" {
  tab = open_import(onto: choir())
  vague = ["Ida", "Jo", "Kit", "Lou", "Mo", "Ned"].map(name => "{name},from the start,1999-05-01")
  tab.paste("Rows", "Name,Joined,Left\nHal,2025-02-01,\n" + vague.join("\n"))
  shown = problems(tab)
  expect shown[0] == "Line 3, Ida: “from the start” {unreadable}"
  expect shown[4..] == ["And 2 more."]
  expect tab.is_disabled("Add rows")
}

test "rough dates that don't fit are reported with their line and what to do" {
  set_time_limit(3m)
  tab = open_import()
  too_soon = "The leaving date has to be after the joining date."
  not_over = "The leaving's year or month isn't over. Give its day, or a month that is."
  for (row, advice) in [
    ("Al,1990,1989", too_soon),
    ("Al,1990-12-31,1990", too_soon),
    ("Al,?,1990", "A joining can't be unknown. Give at least its year."),
    ("Al,2004-05,", "“2004-05” {unreadable}"),
    ("Al,2028,", "The joining date is in the future. Correct it, or remove the row."),
    ("Al,1990,2027", not_over),
    ("Al,1990,March 2027", not_over),
    (
      "Al,2027-01-10,?",
      "A leaving can't be unknown for someone who joined this year. Give its day or its month.",
    ),
  ] {
    tab.type("Rows", "Bo,1980,\n{row}")
    expect problems(tab) == ["Line 2, Al: {advice}"] and tab.is_disabled("Add rows")
  }

  tab.type("Rows", "Al,1980,1990\nAl,1985,")
  expect tab.is_disabled("Add rows")
    and problems(tab) == [
      "Line 2, Al: Al is already down as a member from 1980 to 1990. Correct the overlap, or add an initial if it's someone else.",
    ]
  tab.type("Rows", "Al,1990,Feb 2027")
  tab.click("Add 1 row")
  expect saved_club(tab)?.roll.find("Al")?.spells[0].left == day_of(2027, 2, 15)
}

test "rough dates make room for each other, in whatever order they're imported" {
  tab = open_import()
  tab.paste("Rows", each(tight_dates.lines(), tight_dates.lines().reversed()).join("\n"))
  expect tab.texts(css(".rejoiners li")) == ["Cy"]
  tab.click("Add 5 rows")
  imported = saved_club(tab) else panic("the club is saved")
  expect imported == club_from(tight_dates)
  expect imported.roll.by_seniority().map(it => it.spells.map(spell => (spell.joined, spell.left)))
    == [
      [(day_of(1980, 7, 1), day_of(1980, 12, 31))],
      [(day_of(1981), day_of(1981, 3, 1))],
      [(day_of(1982, 7, 1), day_of(1985, 3, 1)), (day_of(1985, 3, 1), none)],
      [(day_of(2027), none)],
    ]
  tab.click("How long they stayed")
  expect table_rows(tab) == [
    "Founders 1 0 All left All left All left 183 days 183 days",
    "1981 1 0 All left All left All left 59 days 59 days",
    "1982 1 1 100% 100% 100% Not yet 44.7 years",
    "2027 1 1 Too soon Too soon Too soon Not yet 59 days",
  ]
}

// Headings and later columns.

test "a member's row that reads like a heading isn't skipped without a word" {
  tab = open_import(onto: choir())
  tab.paste("Rows", "Name,Joined,Left\nHal,2025-02-01,\nIda,since start,left")
  expect tab.texts(css("dialog [role=status]"))
    == ["Skipping 2 headings: line 1 (“Name”) and line 3 (“Ida”)."]
}

test "a heading is skipped if its titles are usual ones, and is otherwise reported" {
  set_time_limit(3m)
  tab = open_import()
  for heading in [
    "Singer,Joined,Left",
    "full_name,StartDate,EndDate",
    "Name,Joined,Left,Came",
    "Name,Joined,Left,Time left",
  ] {
    tab.type("Rows", "{heading}\nAnn,1980,")
    expect tab.texts(css("dialog [role=status]"))
      == ["Skipping 1 heading: line 1 (“{heading.cut(',').0}”)."]
    expect problems(tab).is_empty() and not tab.is_disabled("Add 1 row")
  }

  for (heading, reason) in [
    ("Singer,Year joined,Year left", "“Year joined” can't be read."),
    ("Name,Member since,Left", "“Member since” can't be read."),
    ("Name,Joined,Died", "The third column is for leaving dates"),
    ("Name,Joined,Left,Came again", "“Came again” wouldn't be read."),
    ("Name,Joined,Left,Second time left", "“Second time left” wouldn't be read."),
  ] {
    tab.type("Rows", "{heading}\nAnn,1980,")
    expect problems(tab) is [problem]
      and problem.starts_with("Line 1, {heading.cut(',').0}: {reason}")
    expect tab.is_disabled("Add rows")
  }
}

test "a third column is read as leavings only if it's headed as leavings, or not at all" {
  set_time_limit(3m)
  tab = open_import()
  for title in ["Paid up to", "Subs paid until", "Elected to committee"] {
    tab.type("Rows", "Name,Joined,{title}\nAnn,1980,2026-12-31")
    expect problems(tab) == [
      "Line 1, Name: The third column is for leaving dates, but is headed “{title}”. Move it, or head it “Left”.",
    ]
    expect tab.is_disabled("Add rows")
  }

  for title in [
    "", "Left", "To", "Until", "Year left", "Date of leaving", "Resigned", "Left (dd/mm/yyyy)",
  ] {
    tab.type("Rows", "Name,Joined,{title}\nAnn,1980,2026-12-31")
    tab.click("Add 1 row")
    expect saved_club(tab) == club_from("Ann,1980,2026-12-31")
    tab.click("Undo")
    tab.click("Import")
  }
}

test "a later column that's headed as a return or a leaving holds up the import" {
  tab = open_import()
  returns = "Ann,1980,1985,1990\nBo,1980,1995,"
  for (heading, title, rows) in [
    ("Name,Year joined,Year left", "Year rejoined", returns),
    ("Name,Year joined,Year left", "Came back", returns),
    ("Name,Year joined,Year left", "Joined 2nd time", returns),
    ("Name,Joined,Resigned", "Retired", "Ann,1980,,1985"),
    ("Name,Joined,", "Year left", "Ann,1980,,1985"),
  ] {
    tab.type("Rows", "{heading},{title}\n{rows}")
    expect problems(tab) == [
      "Line 1, Name: “{title}” wouldn't be read. Put leaving dates third, and give each return its own row.",
    ]
    expect tab.is_disabled("Add rows") and tab.count(css(".unread")) == 0
  }
}

test "any other later column with dates is pointed out, and blocks nothing" {
  tab = open_import()
  advice = "If any is a leaving or a return, put leavings third, and give each return its own row."
  for (rows, notice) in [
    (
      "Name,Joined,Left,Born,Reason for leaving\nAnn,1980,1985,1950-02-03,died",
      "Column 4 (“Born”) has dates, but won't be read.",
    ),
    ("Ann,1980,1985,1990", "Column 4 has dates, but won't be read."),
    (
      "Name,Joined,Left,Born\nAnn,1980,1985,1950,Alto,May 1990",
      "Columns 4 (“Born”) and 6 have dates, but won't be read.",
    ),
  ] {
    tab.type("Rows", rows)
    expect tab.texts(css(".unread")) == ["{notice} {advice}"] and not tab.is_disabled("Add 1 row")
  }

  download =
    sheet_of(Club { ..club_from("Ann,1980,1985"), name: "1980", founders_by: day_of(1981) })
  for rows in [download, "Ann,1980,1985,moved away"] {
    tab.type("Rows", rows)
    expect tab.count(css(".unread")) == 0 and not tab.is_disabled("Add 1 row")
  }
}

test "a later cell that could be a year or a month is pointed out, and a longer number isn't" {
  set_time_limit(3m)
  tab = open_import()
  for cell in ["4711", "1750", "May 81"] {
    tab.type("Rows", "Ann,1980,,{cell}")
    expect tab.has_text(css(".unread"), "Column 4 has dates") and not tab.is_disabled("Add 1 row")
  }

  for cell in ["19870403", "31870", "90", "last spring"] {
    tab.type("Rows", "Ann,1980,,{cell}")
    expect tab.count(css(".unread")) == 0 and not tab.is_disabled("Add 1 row")
  }
}

test "a later column is pointed out under each title that it has" {
  tab = open_import()
  tab.paste("Rows", "Name,Joined,Left,Born\nAnn,1980,,1950\nName,Joined,Left,Paid\nBo,1981,,2026")
  expect tab.texts(css(".unread"))[0].starts_with("Columns 4 (“Born”) and 4 (“Paid”) have dates")
  expect not tab.is_disabled("Add 2 rows")
}

// Returns, namesakes and updated rows.

test "a return that a phone typed with other punctuation is the same person's" {
  tab = open_import()
  tab.paste(
    "Rows",
    """
      Pat O'Neil,2000-01-01,2005-01-01
      Pat O’Neil,2010-01-01,
      Ann Lee-Ray,2000-01-01,2005-01-01
      Ann Lee–Ray,2010-01-01,
      """,
  )
  tab.click("Add 4 rows")
  expect table_rows(tab) == ["Ann Lee-Ray", "Pat O'Neil"].map(
    name => "{name} Founders Jan 1, 2000 Still here 22.2 Left Jan 1, 2005, rejoined Jan 1, 2010."
  )
  tab.click("Island")
  expect tab.name_of(css("#island")) == "An island of 2 reeds in 1 layer, with 0 drifting away"
  tab.type("Find a member", "O’Neil")
  expect tab.texts(role(:option)) == ["Pat O'Neil"]
}

test "namesakes are named as rejoining before they're added, but not when they're repeated" {
  tab = open_import()
  rows = "John Smith,1960-01-01,1970-01-01\nJohn Smith,2015-01-01,\nAnn,1960-01-01,"
  tab.paste("Rows", rows)
  expect tab.texts(css(".rejoiners li")) == ["John Smith"]
  expect tab.texts(css("dialog [role=status]")) == [
    "1 person will have more than one spell, and so will count as rejoining. If a row is someone else's, add an initial or a nickname.",
  ]
  tab.click("Add 3 rows")
  tab.click("Import")
  tab.paste("Rows", rows + "\nBo,2020-01-01,")
  expect tab.count(css(".rejoiners")) == 0
  expect tab.texts(css("dialog [role=status]")) == ["Skipping 3 rows already entered."]
  tab.click("Add 1 row")
  expect table_rows(tab).size == 3
}

test "every name that's rejoining can be read on a phone, however many and however long" {
  set_time_limit(3m)
  tab = open_import()
  tab.resize(360, 740)
  names = List.filled_by(200, i => "Member {i.zero_pad(3)}") + ["W".repeat(80)]
  tab.paste(
    "Rows",
    names.map(name => "{name},1960-01-01,1970-01-01\n{name},2015-01-01,").join("\n"),
  )
  expect tab.texts(css(".rejoiners li")) == names
  expect not tab.overflows_horizontally(css(".rejoiners"))

  // The keyboard reaches the end of the list.
  tab.press_in(css(".rejoiners"), "end")
  expect becomes_true(5s, () => {
    (list, last) =
      (tab.bounding_box(css(".rejoiners")), tab.bounding_box(css(".rejoiners li:last-child")))
    last.y >= list.y and last.y + last.height <= min(list.y + list.height, 740.0) + 1.0
  })

  tab.click("Add 402 rows")
}

test "a row that updates someone's leaving is reported, and isn't taken for a return" {
  set_time_limit(3m)
  tab = open_import()
  tab.paste("Rows", "Ann,1980,\nCy,1985,?")
  tab.click("Add 2 rows")
  tab.click("Import")
  advice = "To change that leaving, correct their record instead, and remove this row."
  for (row, known) in [
    ("Ann,1980,deceased", "Ann: Ann is already down as a member since 1980."),
    ("Ann,1980,1980", "Ann: Ann is already down as a member since 1980."),
    ("Cy,1985,1999", "Cy: Cy is already down as a member from 1985 to an unknown day."),
  ] {
    tab.type("Rows", row)
    expect problems(tab) == ["Line 1, {known} {advice} If it's someone else, add an initial."]
    expect tab.is_disabled("Add rows") and tab.count(css(".rejoiners")) == 0
  }

  tab.type("Rows", "Cy,1990,")
  expect tab.texts(css(".rejoiners li")) == ["Cy"]
  tab.click("Add 1 row")
  expect saved_club(tab) == club_from("Ann,1980,\nCy,1985,?\nCy,1990,")
}

test "two rows with one joining are still a return for someone new, and are then repeats" {
  tab = open_import()
  rows = "Ann,1980,?\nAnn,1980,"
  tab.paste("Rows", rows)
  expect tab.texts(css(".rejoiners li")) == ["Ann"]
  tab.click("Add 2 rows")
  expect saved_club(tab)?.roll.people.values().map(it => it.spells.size) == [2]
  tab.click("Import")
  tab.paste("Rows", rows)
  expect tab.is_visible("Skipping 2 rows already entered.") and tab.count(css(".problems")) == 0
}

// Files.

test "two files that are dropped together are both read" {
  tab = open_import(onto: choir())
  tab.add_file("past.csv", "text/csv", "Hal,2020-02-01,2021-02-01".bytes)
  tab.add_file("present.csv", "text/csv", "Ida,2025-02-01".bytes)
  tab.drop_files("Rows", ["past.csv", "present.csv"])
  expect tab.is_visible("Add 2 rows")
}

test "all the dropped files are read, or one is named as unreadable and none is" {
  set_time_limit(3m)
  tab = open_import(onto: choir())
  tab.add_file("a.csv", "text/csv", "\u{feff}Name,Joined,Left\r\nHal,2025-02-01,\r\n".bytes)
  tab.add_file("b.csv", "text/csv", "Ida,2025-02-01".bytes)
  tab.add_file("c.csv", "text/csv", "Name,Joined\nJo,2025-02-01".bytes)
  tab.add_file("d.xlsx", "application/zip", [0x50, 0x4b, 0xff, 0xfe])
  for dropped in ["a", "ba", "abc", "cba", "da", "ad", "bdc"] {
    tab.type("Rows", "Kit")
    names = dropped.bytes.map(byte => "{Char(byte)}.{if byte == 'd' { "xlsx" } else { "csv" }}")
    tab.drop_files("Rows", names)
    if dropped.has('d') {
      expect tab.value("Rows") == "Kit" and tab.has_text(css(".toast"), "d.xlsx")
    } else {
      expect tab.is_visible("Add {dropped.size.with_noun("row", "rows")}")
    }
  }
}

test "a file that isn't text is refused, and what was pasted outlasts an Escape" {
  tab = open_import(onto: choir())
  tab.paste("Rows", "Hal,2025-02-01")
  tab.add_file("roll.xlsx", "application/zip", [0x50, 0x4b, 0xff, 0xfe])
  tab.drop_files("Rows", ["roll.xlsx"])
  expect tab.has_text(css(".toast"), "That file couldn't be read.")
  tab.press("escape")
  tab.click("Import")
  expect tab.value("Rows") == "Hal,2025-02-01"
}

// Replacing the sample, and restoring a club.

test "a downloaded roll can be dropped in to replace the sample" {
  first = open_choir_roll()
  rows = table_rows(first)
  first.click("Download")
  file = first.downloads()[0]
  expect file.name == "The Choir.csv"

  second = open_import(onto: sample_club())
  second.add_file(file.name, "text/csv", file.body)
  second.drop_files("Rows", [file.name])
  second.click("Add 9 rows")
  expect table_rows(second) == rows and second.is_visible("The Choir")
}

test "an import asks before it erases someone who was typed into the sample" {
  var amended = sample_club()
  amended.roll.add("Real Person", Spell { joined: 0 })
  tab = open_import(onto: amended)
  tab.paste("Rows", "Hal,2025-02-01")
  tab.click("Add 1 row")
  expect tab.is_visible("Replace Heron Reach Rowing Club?")
  tab.press("escape")
  expect tab.value("Rows") == "Hal,2025-02-01"
  tab.click("Add 1 row")
  tab.click("Replace it")
  expect table_rows(tab) == ["Hal Founders Feb 1, 2025 Still here 2.1"]
}

test "the dialog says what becomes of the name and the founders' date, or what's wrong with them" {
  tab = open_import()
  details = "\tClub name\tOars\n\tFounders joined by\t1 March 2000\n"
  tab.type(
    "Rows",
    details + "\tFounders joined by\tsoon\n\tFounders joined by\t2001-01-01\n\tClub name\tLarks",
  )
  expect problems(tab) == [
    "Line 3: “soon” isn't a full date, such as 1987-04-03.",
    "Line 4: The founders' date is both Mar 1, 2000 and Jan 1, 2001. Keep one.",
    "Line 5: The club is called both “Oars” and “Larks”. Keep one.",
  ]
  expect tab.is_disabled("Add rows")
  tab.type("Rows", details)
  expect tab.texts(css("dialog [role=status]"))
    == ["The club will be called “Oars”, and its founders had all joined by March 1, 2000."]
  tab.click("Restore the club")

  tab.click("Import")
  tab.type("Rows", "Hal,2025-02-01")
  tab.click("Add 1 row")
  expect saved_club(tab)?.details() == Details { name: "Oars", founders_by: day_of(2000, 3, 1) }

  tab.click("Import")
  tab.type("Rows", details)
  expect tab.texts(css("dialog [role=status]"))
    == ["This club has members, so it keeps its own name and founders' date."]
  expect tab.is_disabled("Add rows")
}
