import colors { Color }
import json
import palette
import test_tabs { css, open_tab, role, wait }
import ./rules/club { Club }
import ./rules/days { day_of }
import ./rules/helpers { now }
import ./rules/person { Spell }
import ./views/fixtures {
  choir, club_from, open_choir, open_choir_roll, open_club, table_rows, unknown_leavings,
  years_and_months,
}

with test_tabs

test "the sample club began as one layer of founders" {
  tab = open_tab("/")
  expect tab.texts(css(".caption h2")) == ["March 1, 2027"]
  tab.type("Timeline", "{day_of(1977, 4, 16)}")
  expect tab.texts(css(".headcount")) == ["14 members, all of them founders"]
  expect tab.name_of(css("#island")) == "An island of 14 reeds in 1 layer, with 0 drifting away"
}

test "the rows in README.md give the marked days and the figures that it shows" {
  tab = open_tab("/")
  tab.click("Start your own")
  tab.click("Import")
  tab.paste(
    "Rows",
    """
      Name,Joined,Left
      Ann,1980-03-01,1988-06-30
      Bo,1980-03-01,2001
      Cy,1984-01-15,1985-07-15
      Di,1984-09-01,
      Ed,May 1986,1993
      Cy,1987-02-01,1989-02-01
      """,
  )
  tab.click("Add 6 rows")
  tab.click("Island")
  expect tab.texts(css(".milestones li")) == [
    "The first layer is laid March 1, 1980 2 founders begin the club.",
    "Founders become a minority February 1, 1987 2 founders to 3 later arrivals.",
    "The last founder leaves In 2001 Farewell to Bo.",
    "Today March 1, 2027 1 still here, of 5 who ever joined.",
  ]
  tab.click("How long they stayed")
  expect table_rows(tab) == [
    "Founders 2 0 100% 100% 50% 8.3 years 21.3 years",
    "1984 2 1 100% 50% 50% 3.5 years 42.5 years",
    "1986 1 0 100% 100% All left 7.1 years 7.1 years",
  ]
}

test "the reeds on a date are the members on that date" {
  tab = open_choir()
  for (date, headcount, island) in [
    ("2010-03-01", "2 members, all of them founders", "2 reeds in 1 layer, with 0"),
    ("2011-12-31", "6 members, 2 of them founders", "6 reeds in 2 layers, with 0"),
    ("2012-01-01", "5 members, 2 of them founders", "5 reeds in 2 layers, with 1"),
    ("2014-01-14", "3 members, 1 of them a founder", "3 reeds in 2 layers, with 3"),
    ("2014-01-15", "4 members, 2 of them founders", "4 reeds in 2 layers, with 2"),
    ("2020-09-30", "1 member, not a founder", "1 reed in 1 layer, with 2"),
    ("2027-03-01", "3 members, none of them founders", "3 reeds in 2 layers, with 0"),
  ] {
    tab.type("Date shown", date)
    expect tab.texts(css(".headcount")) == [headcount]
    expect tab.name_of(css("#island")) == "An island of {island} drifting away"
  }
}

test "the reeds go by the counted days, and the headcount says when it's in doubt" {
  set_time_limit(3m)
  (lines, days) = each(
    (
      years_and_months,
      [
        ("1984-12-31", "4 members, 2 of them founders", "4 reeds in 3 layers, with 0"),
        ("1985-06-30", "About 4 members, 2 of them founders", "4 reeds in 3 layers, with 0"),
        ("1985-07-01", "About 3 members, 1 of them a founder", "3 reeds in 3 layers, with 1"),
        ("1986-01-01", "3 members, 1 of them a founder", "3 reeds in 3 layers, with 1"),
      ],
    ),
    (
      unknown_leavings,
      [
        ("2000-01-01", "3 members, all of them founders", "3 reeds in 1 layer, with 0"),
        ("2000-12-31", "About 3 members, all of them founders", "3 reeds in 1 layer, with 0"),
        ("2001-01-01", "About 3 members, 2 of them founders", "3 reeds in 2 layers, with 1"),
        ("2027-03-01", "2 members, none of them founders", "2 reeds in 2 layers, with 0"),
      ],
    ),
  )
  tab = open_club(club_from(lines))
  for (date, headcount, island) in days {
    tab.type("Date shown", date)
    expect tab.texts(css(".headcount")) == [headcount]
    expect tab.name_of(css("#island")) == "An island of {island} drifting away"
  }
}

test "a saved club in which someone is doubled is refused" {
  tab = open_choir()
  saved = tab.stored(:local, "club") else panic("the choir is saved")

  // Either Ann has two records, or her first spell runs into her second.
  doubled = each(
    saved.replace(`"Bo"`, `"Ann"`),
    saved.replace("{day_of(2012, 6, 1)}", "{day_of(2014, 1, 16)}"),
  )
  tab.store(:local, "club", doubled)
  tab.reload()
  expect tab.has_text(css(".alert"), "couldn't be read")
  expect tab.texts(css(".club-name")) == ["Heron Reach Rowing Club"]
}

test "a saved club is refused if a counted day is outside its year" {
  saved = json.encode(club_from("Ann,1980,"))
  for (day, is_read) in [(day_of(1980, 12, 31), true), (day_of(1981), false)] {
    moved = saved.replace("{day_of(1980, 7, 1)}", "{day}")
    expect (json.try_decode<Club>(moved) is not none) == is_read
  }
}

test "every chapter fits a phone" {
  tab = open_club(each(choir(), club_from(unknown_leavings)))
  tab.resize(360, 740)
  for chapter in Chapter.all {
    tab.click(chapter.label)
    expect not tab.overflows_horizontally(css("html"))
  }
}

const style_sheet: Str = embed "../style.css"

fn styled_color(variable: Str) -> Color {
  rest = style_sheet.cut_text("{variable}: ").1 else panic("the style sheet doesn't set that")
  colors.parse(rest.cut(';').0) else panic("that's not a color")
}

// A page test can read only a canvas's colors, so this goes by the style sheet.
test "a yellow button's words are as easy to read under the pointer as away from it" {
  expect style_sheet.contains("--primary-foreground: var(--deep);")
  [away, under] = ["--primary", "--primary-hover"].map(
    fill => palette.contrast(styled_color(fill), styled_color("--deep"))
  ) else panic("there are two fills")
  expect under >= away >= 7.0
}

test "playing waits while another chapter is open" {
  tab = open_choir()
  tab.click("Play the years")
  tab.click("Members")
  wait(30s)
  tab.click("Island")
  expect tab.texts(css(".caption h2")) == ["March 1, 2010"]
}

test "someone who has given notice becomes a departure at midnight" {
  var club = choir()
  club.roll.add("Hal", Spell { joined: day_of(2026, 3, 2), left: day_of(2027, 3, 2) })
  tab = open_club(club)
  tab.click("How long they stayed")
  expect table_rows(tab)[3] == "2026 1 1 Too soon Too soon Too soon Not yet 364 days"
  wait(16h)
  expect table_rows(tab)[3] == "2026 1 0 All left All left All left 1.0 years 1.0 years"
}

// The test starts at 09:00 UTC, which is 23:00 in both places, so UTC's date never changes.
test "today is the secretary's own date, and turns at their own midnight" {
  (zone, leaving, evening, morning) = each(
    ("Pacific/Honolulu", now, "February 28, 2027", "March 1, 2027"),
    ("Pacific/Kiritimati", now + 1, "March 1, 2027", "March 2, 2027"),
  )
  var club = choir()
  club.roll.add("Hal", Spell { joined: day_of(2026), left: leaving })
  tab = open_club(club, zone: zone)
  expect tab.texts(css(".caption h2, .headcount")) == [evening, "4 members, none of them founders"]
  tab.click("How long they stayed")
  wait(58m)
  expect tab.is_visible("8 joined, 4 left, 4 still here.")
  wait(3m)
  expect tab.is_visible("8 joined, 5 left, 3 still here.")
  tab.click("Island")
  expect tab.texts(css(".caption h2, .headcount")) == [morning, "3 members, none of them founders"]
}

test "a change that can't be saved is said to be so, and can still be downloaded" {
  tab = open_choir_roll()
  tab.set_storage_full(true)
  tab.click("Import")
  tab.paste("Rows", "Hal,2025-02-01")
  tab.click("Add 1 row")
  expect tab.has_text(role(:alert), "save")
  tab.click("Download")
  expect tab.downloads()[0].text().contains("Hal,2025-02-01,")
}

test "a club of five thousand over a century" {
  set_time_limit(3m)
  var club = Club {}
  for i in 0..5000 {
    joined = day_of(1927) + i * 7
    left: Int? = if i % 5 == 0 { none } else { joined + 1 + i * 37 % 1500 }
    club.roll.add("Member {i}", Spell { joined, left })
  }

  tab = open_club(club)
  wait(1s)
  expect tab.name_of(css("#island")).starts_with("An island of 1,000 reeds in 97 layers")
  tab.click("How long they stayed")
  expect tab.is_visible("5000 joined, 4000 left, 1000 still here.")
  tab.click("By decade")
  expect tab.is_visible("5000 joined, 4000 left, 1000 still here.")
  expect table_rows(tab).size == 12 and table_rows(tab)[2].starts_with("1930s 522 104 ")
}

test "random use breaks nothing" {
  set_time_limit(3m)
  open_choir().run_random_steps(60)
}
