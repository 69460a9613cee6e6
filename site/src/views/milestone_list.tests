import test_tabs { css, wait }
import ../rules/club { Club }
import ../rules/days { day_of }
import ./fixtures {
  choir, club_from, maybe_outnumbered, open_choir, open_club, store_club, unknown_leavings,
  years_and_months,
}

with test_tabs

test "the founders' days are listed" {
  expect open_choir().texts(css(".milestones li")) == [
    "The first layer is laid March 1, 2010 2 founders begin the club.",
    "Founders become a minority October 1, 2011 2 founders to 3 later arrivals.",
    "The last founder leaves September 30, 2020 Farewell to Ann.",
    "Today March 1, 2027 3 still here, of 7 who ever joined.",
  ]
}

test "a day that hasn't come has no date and no mark" {
  tab = open_club(Club { ..choir(), founders_by: day_of(2011, 12, 31) })
  expect tab.texts(css(".milestones button:disabled")) == [
    "Founders become a minority Not so far 2 founders to 1 later arrival.",
    "The last founder leaves Not so far Still here: Di and Ed.",
  ]
  expect tab.count(css(".scrubber .moon")) == 2
}

test "up to three founders are named, and more are counted" {
  (names, left, story) = each(
    ("Ann Bo Cy", "2010-01-01", "Farewell to Ann, Bo, and Cy."),
    ("Ann Bo Cy Di", "2010-01-01", "Farewell to 4 founders."),
    ("Ann Bo Cy Di", "", "Still here: 4 founders."),
  )
  tab = open_club(
    club_from(names.words().list().map(name => "{name},2000-01-01,{left}").join("\n"))
  )
  expect tab.texts(css("#go-to-last_founder .muted")) == [story]
}

test "a marked day is in its place on the timeline, and a click goes there" {
  tab = open_choir()
  (line, mark) =
    (tab.bounding_box(css("#tide")), tab.bounding_box(css(".scrubber .moon-last_founder")))
  expect (mark.x + mark.width / 2.0).is_near(line.x + line.width * 3866.0 / 6209.0, 1.0)
  tab.click(css("#go-to-last_founder"))
  expect tab.texts(css(".caption h2")) == ["September 30, 2020"]
  expect tab.texts(css(".occasion")) == ["The last founder leaves"]
}

test "playing lingers on a marked day, and then goes on" {
  tab = open_choir()
  tab.type("Date shown", "2011-06-01")
  tab.click("Play the years")
  wait(1500ms)
  expect tab.texts(css(".occasion")) == ["Founders become a minority"]
  wait(2s)
  expect tab.count(css(".occasion")) == 0 and tab.is_visible("Pause")
}

test "a day that the records don't fix is given by its years, and nothing under it is a guess" {
  set_time_limit(3m)
  tab = open_choir()
  for (lines, founding, minority, last_founder) in [
    (
      years_and_months,
      "In 1980 2 founders begin the club.",
      "In 1985 The records don't give the day.",
      "In 1990 Farewell to Bo.",
    ),
    (
      unknown_leavings,
      "January 1, 2000 3 founders begin the club.",
      "Between 2003 and 2009 The records don't give the day.",
      "Between 2009 and 2027 The records don't say who it was.",
    ),
    (
      maybe_outnumbered,
      "January 1, 2000 2 founders begin the club.",
      "Not before 2005 The records don't settle whether it has happened.",
      "Not so far Still here: Ann.",
    ),
    (
      "Ann,2000-01-01,2004-06-01\nBo,2001,\nCy,2004-06-01,?\nDi,2004-06-01,\nEd,2005,",
      "January 1, 2000 1 founder begins the club.",
      "June 1, 2004 0 founders to 3 later arrivals.",
      "June 1, 2004 Farewell to Ann.",
    ),
    (
      "Ann,2000-01-01,2004\nAl,2000-01-01,2004-12-31\nBo,2004-06-01,\nCy,2004-06-01,\nDi,2004-06-01,",
      "January 1, 2000 2 founders begin the club.",
      "June 1, 2004 The records don't give that day's numbers.",
      "December 31, 2004 The records don't say who it was.",
    ),
  ] {
    store_club(tab, club_from(lines))
    expect tab.texts(css(".milestones li"))[..3] == [
      "The first layer is laid {founding}",
      "Founders become a minority {minority}",
      "The last founder leaves {last_founder}",
    ]
  }
}

test "a rough day's mark is on its counted day, which isn't passed off as the real one" {
  tab = open_club(club_from(years_and_months))
  tab.click(css("#go-to-last_founder"))
  expect tab.texts(css(".caption h2")) == ["July 1, 1990"]
  expect tab.texts(css(".occasion")) == ["The last founder leaves · In 1990"]
}
