import test_tabs { BrowserTab, css, open_tab, role, wait }
import ../rules/club { Club }
import ../rules/helpers { dates_of }
import ./fixtures {
  choir, club_from, import_rows, maybe_outnumbered, open_choir, open_club, open_roll, saved_club,
}

with test_tabs

fn fill_in(tab: BrowserTab, who: Str, joined: Str, left: Str = "") {
  tab.click("Members")
  tab.type(role(:field, "Name"), who)
  tab.type("Joined", joined)
  if left != "" { tab.type("Left, if they have", left) }
}

test "the first member raises an island, which is there after a reload" {
  tab = open_club(Club {})
  tab.click("Enter the members")
  fill_in(tab, "Ann", "2027-03-01")
  tab.click("Add member")
  expect tab.value(role(:field, "Name")) == "" and tab.is_focused(role(:field, "Name"))
  tab.reload()
  expect tab.texts(css(".headcount")) == ["1 member, a founder"]
  expect tab.is_disabled("Play the years")
}

test "a founder who rejoins is one reed again, and the last founder hasn't left after all" {
  tab = open_choir()
  fill_in(tab, " bo", "2026-01-01")
  tab.click("Add their return")
  expect tab.count(css("tbody tr")) == 7
  tab.click("Island")
  expect tab.texts(css(".roll-call div")) == ["2024 Gus", "2011 Di Ed", "Founders Bo"]
  expect tab.has_text(css("#go-to-last_founder"), "Still here: Bo.")
}

test "a mistake is explained, and what was typed is kept to be mended" {
  tab = open_choir()
  fill_in(tab, "Di", "2020-01-01", left: "2019-01-01")
  tab.click("Add their return")
  expect tab.texts(css("form .alert")) == ["The leaving date has to be after the joining date."]
  tab.type("Left, if they have", "2021-01-01")
  tab.click("Island")
  tab.click("Members")
  tab.click("Add their return")
  expect tab.texts(css("form .alert")) == ["Di is already down as a member since Jul 1, 2011."]
}

test "an overlap names the earliest spell that's in the way, whichever was entered first" {
  set_time_limit(3m)
  (rows, earlier, later) = each(
    (
      "Al,1980-01-01,1990-01-01\nAl,1970-01-01,1971-01-01",
      "from Jan 1, 1970 to Jan 1, 1971",
      "from Jan 1, 1980 to Jan 1, 1990",
    ),
    ("Al,1980,1990\nAl,1970,1971", "from 1970 to 1971", "from 1980 to 1990"),
  )
  tab = open_roll(Club {})
  for row in rows.lines() { import_rows(tab, row) }

  for (joined, in_the_way) in [("1960-01-01", earlier), ("1975-01-01", later)] {
    fill_in(tab, "al", joined)
    tab.click("Add their return")
    expect tab.texts(css("form .alert")) == ["Al is already down as a member {in_the_way}."]
  }
}

test "an entry that's refused is no step for Undo, and leaves Redo as it was" {
  set_time_limit(3m)
  tab = open_roll(Club {})
  for (who, joined) in [("Ann", "1980"), ("Bo", "1981")] {
    fill_in(tab, who, joined)
    tab.click("Add member")
  }

  tab.click("Undo")
  fill_in(tab, "Cy", "1990", left: "1989")
  tab.click("Add member")
  expect tab.texts(css("form .alert")) == ["The leaving date has to be after the joining date."]
  expect not tab.is_disabled("Redo")

  tab.type("Left, if they have", "")
  tab.click("Add member")
  expect tab.is_disabled("Redo") and saved_club(tab) == club_from("Ann,1980,\nCy,1990,")
  tab.click("Undo")
  expect saved_club(tab) == club_from("Ann,1980,")
}

test "two tabs that enter the same person don't double them" {
  (first, second) = (open_choir(), open_tab("/"))
  fill_in(first, "Hal", "2020-01-01")
  fill_in(second, "Hal", "2020-01-01")
  first.click(css("form button"))
  second.click(css("form button"))
  expect second.has_text(css("form .alert"), "Hal is already down as a member")
  expect first.count(css("tbody tr")) == 8 and second.count(css("tbody tr")) == 8
}

test "a joining date is in the future until it has come where the secretary is" {
  tab = open_club(choir(), zone: "Pacific/Honolulu")
  fill_in(tab, "Hal", "2027-03-01")
  tab.click("Add member")
  expect tab.texts(css("form .alert")) == ["The joining date is in the future."]
  wait(61m)
  tab.click("Add member")
  expect tab.texts(css("tbody tr")).last() == "Hal 2027 Mar 1, 2027 Still here 0.0"
}

test "a rough date and an unknown leaving can be typed, and one that can't be read is explained" {
  tab = open_choir()
  fill_in(tab, "Hal", "2014-15", left: "Died")
  tab.click("Add member")
  expect tab.texts(css("form .alert")) == [
    "“2014-15” can't be read. Write a day, a month or a year, such as 1987-04-03, May 1987 or 1987.",
  ]
  tab.type("Joined", "9/2025")
  tab.click("Add member")
  expect tab.texts(css("tbody tr")).last() == "Hal 2025 September 2025 Unknown Not known"
}

test "a full date can be picked from a calendar, or typed in the secretary's own order" {
  (language, meaning, left) =
    each(("en-US", "March 4, 2026", "2026-03-04"), ("en-GB", "3 April 2026", "2026-04-03"))
  tab = open_club(Club {}, language: language)
  fill_in(tab, "Hal", "", left: "3/4/2026")
  expect tab.texts(css(".date-hints strong")) == ["3/4/2026 means {meaning}."]
  tab.type("Left, if they have", "03042026")
  expect tab.texts(css(".date-hints strong")) == ["03042026 means {meaning}."]
  tab.type("Calendar for “Joined”", "2025-02-01")
  expect tab.value("Joined") == "2025-02-01"
  tab.press_in("Joined", "tab")
  expect tab.is_focused("Left, if they have")
  tab.click("Add member")
  expect saved_club(tab)?.roll.find("Hal")?.dates() == [dates_of("2025-02-01", left: left)]
}

test "a founder who comes back after an unknown leaving is one reed again" {
  tab = open_club(club_from(maybe_outnumbered))
  fill_in(tab, "Bo", "2010")
  tab.click("Add their return")
  tab.click("Island")
  expect tab.texts(css(".headcount")) == ["2 members, all of them founders"]
  expect tab.name_of(css("#island")) == "An island of 2 reeds in 1 layer, with 0 drifting away"
}
