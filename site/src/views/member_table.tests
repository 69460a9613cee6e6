import test_tabs { BrowserTab, css, role, wait }
import ../rules/club { Club }
import ../rules/days { day_of }
import ../rules/helpers { roll_from }
import ./fixtures {
  club_from, open_choir_roll, open_roll, table_rows, tight_dates, years_and_months,
}

with test_tabs

fn names(tab: BrowserTab) -> Text { table_rows(tab).map(row => Text(row.cut(' ').0)).join(" ") }

test "the roll has one row for each person" {
  expect table_rows(open_choir_roll()) == [
    "Ann Founders Mar 1, 2010 Sep 30, 2020 9.0 Left Jun 1, 2012, rejoined Jan 15, 2014.",
    "Bo Founders Mar 1, 2010 May 1, 2015 5.2",
    "Cy 2011 Feb 1, 2011 Aug 1, 2013 2.5",
    "Di 2011 Jul 1, 2011 Still here 15.7",
    "Ed 2011 Oct 1, 2011 Still here 4.4 Left Jan 1, 2012, rejoined Jan 1, 2023.",
    "Flo 2011 Nov 15, 2011 May 15, 2019 7.5",
    "Gus 2024 May 1, 2024 Still here 2.8 Will leave Dec 31, 2027.",
  ]
}

test "the roll shows each date as roughly as it was given" {
  expect table_rows(open_roll(club_from(years_and_months))) == [
    "Ann Founders 1980 1985 5.0",
    "Bo Founders 1980 1990 10.0",
    "Cy 1981 May 1981 Still here 45.8",
    "Di 1982 May 1982 Still here 44.8",
  ]
  expect table_rows(open_roll(club_from(tight_dates))) == [
    "Ann Founders 1980 1980 0.5",
    "Bo 1981 1981 Mar 1, 1981 0.2",
    "Cy 1982 1982 Still here 44.7 Left 1985, rejoined Mar 1, 1985.",
    "Di 2027 2027 Still here 0.2",
  ]
}

test "no length of stay is given for someone with an unknown leaving" {
  tab = open_roll(club_from("Ann,2000-01-01,died\nBo,2000-01-01,?\nBo,June 2010,"))
  expect table_rows(tab) == [
    "Ann Founders Jan 1, 2000 Unknown Not known",
    "Bo Founders Jan 1, 2000 Still here Not known Left on an unknown day, rejoined June 2010.",
  ]
  tab.click("Island")
  tab.type("Find a member", "Bo")
  tab.press("enter")
  expect tab.texts(css(".name-tag"))
    == ["Bo, a founder from Jan 1, 2000 to an unknown day since June 2010"]
}

test "the roll is sorted by the counted days, and searched by the dates as they were given" {
  tab = open_roll(club_from("Ann,1980,1990\nBo,Feb 1980,?\nCy,1980-07-02,May 1990"))
  expect names(tab) == "Bo Ann Cy"
  tab.click("Last left")
  expect names(tab) == "Bo Cy Ann"
  for (typed, found) in [("Jul", "Cy"), ("1980-07", "Cy"), ("unknown", "Bo"), ("1990", "Cy Ann")] {
    tab.type(css("input[type=search]"), typed)
    wait(1s)
    expect names(tab) == found
  }
}

// On March 1 this has lasted 243 days from July 1, where it would be 424 from January 1.
test "a joining that was entered early in its year counts as July 1 once that has come" {
  tab = open_roll(Club { roll: roll_from("Di,2026,", today: day_of(2026, 3, 1)) })
  expect table_rows(tab) == ["Di Founders 2026 Still here 0.7"]
}
