import test_tabs { css }
import ../rules/club { Club }
import ../rules/days { day_of }
import ../rules/person { Spell }
import ./fixtures {
  choir, club_from, every_kind_of_figure, layer_names, maybe_outnumbered, open_staying, table_rows,
  unknown_leavings, years_and_months,
}

with test_tabs

// In 2011's layer, Cy left after 2.5 years, which leaves 3/4. Ed is still here, with 4.4 years, so
// only Di and Flo were watched for 7.5. Flo left then, which leaves 3/8.
test "each layer's figures allow for those who are still here" {
  expect table_rows(open_staying(choir())) == [
    "Founders 2 0 100% 100% All left 5.2 years 9.0 years",
    "2011 4 2 100% 75% 38% 7.5 years 15.7 years",
    "2024 1 1 100% Too soon Too soon Not yet 2.8 years",
  ]
}

// Al's stay is his layer's longest, so its curve falls to 0% however many of the others are here.
test "a layer isn't half gone until half of its people have left" {
  (leavers, half_gone) = each((0, "Not yet"), (3, "Not yet"), (4, "243 days"))
  var club = Club {}
  club.roll.add("Fay", Spell { joined: day_of(2020) })
  club.roll.add("Al", Spell { joined: day_of(2026), left: day_of(2026, 9, 1) })
  for i in 0..9 {
    left = if i < leavers { day_of(2026, 12, 1) } else { none }
    club.roll.add("Member {i}", Spell { joined: day_of(2026, 10, 1), left })
  }

  expect table_rows(open_staying(club))[1]
    == "2026 10 {9 - leavers} Too soon Too soon Too soon {half_gone} 243 days"
}

test "the layers sort by their figures, and those that have none stay last, from the oldest" {
  tab = open_staying(club_from(every_kind_of_figure))
  for (heading, order) in [
    ("Over 5 years", "2001 2003 Founders 2002 2025"),
    ("Over 5 years", "2003 2001 Founders 2002 2025"),
    ("Half gone after", "2001 Founders 2002 2003 2025"),
  ] {
    tab.click(heading)
    expect layer_names(tab).join(" ") == order
  }
}

// Rounding.

test "one person in 300 is never rounded away" {
  set_time_limit(3m)
  var club = Club {}
  for i in 0..300 {
    club.roll.add("Founder {i}", Spell {
      joined: day_of(2000),
      left: if i == 0 { day_of(2000, 6, 1) } else { none },
    })

    club.roll.add("Member {i}", Spell {
      joined: day_of(2001),
      left: if i == 0 { none } else { day_of(2001, 6, 1) },
    })
  }

  club.roll.add("Last", Spell { joined: day_of(2002) })
  tab = open_staying(club)
  expect table_rows(tab) == [
    "Founders 300 299 >99% >99% >99% Not yet 27.2 years",
    "2001 300 1 <1% <1% <1% 151 days 26.2 years",
    "2002 1 1 100% 100% 100% Not yet 25.2 years",
  ]
  tab.type(css("#years"), "1")
  tab.type("With", "2001")
  expect tab.is_visible(">99% stay over 1 year.") and tab.is_visible("<1% stay over 1 year.")
  tab.type("With", "2002")
  expect tab.texts(css(".group strong")) == [">99%", "100%"]
}

test "a share that's exactly on a half percent is rounded up, though its people left one by one" {
  var club = Club {}
  for i in 0..24 {
    left = if i < 15 { day_of(2000, 6, 10 + i) } else { none }
    club.roll.add("Founder {i}", Spell { joined: day_of(2000), left })
  }

  tab = open_staying(club)
  expect table_rows(tab) == ["Founders 24 9 38% 38% 38% 172 days 27.2 years"]
  expect tab.texts(css(".group strong")) == ["38%", "38%"]
}

// Rough dates and unknown leavings.

test "rough dates enter a curve by their counted days, and nobody is said to be left out" {
  tab = open_staying(club_from(years_and_months))
  expect table_rows(tab)[0] == "Founders 2 0 100% 50% All left 5.0 years 10.0 years"
  expect not tab.screen().contains("eft out")
}

test "someone with an unknown leaving is counted, but is left out of the curves" {
  tab = open_staying(club_from(unknown_leavings))
  expect tab.texts(css("thead th"))[..4] == ["Layer", "Joined", "Still here", "Left out"]
  expect table_rows(tab) == [
    "Founders 3 0 1 100% 50% Not known 4.0 years 9.0 years",
    "2001 1 1 0 100% 100% 100% Not yet 26.2 years",
    "2002 1 1 0 100% 100% 100% Not yet 25.2 years",
    "2003 1 0 1 Not known Not known Not known Not known Not known",
  ]
  expect tab.has_text(css(".alert"), "That can skew their layer's figures")
  tab.type(css("#years"), "10")
  expect tab.texts(css(".group p")) == [
    "Not known how many stay over 10 years.",
    "3 joined, 3 left, 0 still here. 1 left out of the curve.",
    "50% stay over 10 years.",
    "6 joined, 4 left, 2 still here. 2 left out of the curve.",
  ]
  tab.type("With", "2003")
  expect tab.value("With") == "2003" and tab.texts(css(".group strong"))[1] == "Not known"
}

test "someone who comes back after an unknown leaving is still here, and is still left out" {
  (return_row, figures) =
    each(("", "2 1 1 100% 100% 100% Not known"), ("\nBo,2010,", "2 2 1 100% 100% 100% Not yet"))
  tab = open_staying(club_from(maybe_outnumbered + return_row))
  expect table_rows(tab)[0] == "Founders {figures} 27.2 years"
}
