import test_tabs { BrowserTab, css, wait }
import ../rules/club { Club }
import ../rules/days { day_of }
import ../rules/person { Spell }
import ../rules/sample { sample_club }
import ./fixtures {
  choir, maybe_outnumbered, club_from, open_club, table_rows, three_decades, unknown_leavings,
  years_and_months,
}

with test_tabs

fn open_staying(shown: Club = choir()) -> BrowserTab {
  tab = open_club(shown)
  tab.click("How long they stayed")
  tab
}

// In 2011's layer, Cy left after 2.5 years, which leaves 3/4. Ed is still here, with 4.4 years, so
// only Di and Flo were watched for 7.5. Flo left then, which leaves 3/8.
test "each layer's figures allow for those who are still here" {
  expect table_rows(open_staying()) == [
    "Founders 2 0 100% 100% All left 5.2 years 9.0 years",
    "2011 4 2 100% 75% 38% 7.5 years 15.7 years",
    "2024 1 1 100% Too soon Too soon Not yet 2.8 years",
  ]
}

// Al's stay is his layer's longest, so its curve falls to 0% however many of the others are here.
test "a layer isn't half gone until half of its people have left" {
  (leavers, half_gone) = each((0, "Not yet"), (3, "Not yet"), (4, "243 days"))
  var club = Club {}
  club.roll.add("Fay", Spell { joined: day_of(2020) })
  club.roll.add("Al", Spell { joined: day_of(2026), left: day_of(2026, 9, 1) })
  for i in 0..9 {
    left = if i < leavers { day_of(2026, 12, 1) } else { none }
    club.roll.add("Member {i}", Spell { joined: day_of(2026, 10, 1), left })
  }

  expect table_rows(open_staying(shown: club))[1]
    == "2026 10 {9 - leavers} Too soon Too soon Too soon {half_gone} 243 days"
}

test "one person in 300 is never rounded away" {
  set_time_limit(3m)
  var club = Club {}
  for i in 0..300 {
    club.roll.add("Founder {i}", Spell {
      joined: day_of(2000),
      left: if i == 0 { day_of(2000, 6, 1) } else { none },
    })

    club.roll.add("Member {i}", Spell {
      joined: day_of(2001),
      left: if i == 0 { none } else { day_of(2001, 6, 1) },
    })
  }

  club.roll.add("Last", Spell { joined: day_of(2002) })
  tab = open_staying(shown: club)
  expect table_rows(tab) == [
    "Founders 300 299 >99% >99% >99% Not yet 27.2 years",
    "2001 300 1 <1% <1% <1% 151 days 26.2 years",
    "2002 1 1 100% 100% 100% Not yet 25.2 years",
  ]
  tab.type(css("#years"), "1")
  tab.type("With", "2001")
  expect tab.is_visible(">99% stay over 1 year.") and tab.is_visible("<1% stay over 1 year.")
  tab.type("With", "2002")
  expect tab.texts(css(".group strong")) == [">99%", "100%"]
}

test "a share that's exactly on a half percent is rounded up, though its people left one by one" {
  var club = Club {}
  for i in 0..24 {
    left = if i < 15 { day_of(2000, 6, 10 + i) } else { none }
    club.roll.add("Founder {i}", Spell { joined: day_of(2000), left })
  }

  tab = open_staying(shown: club)
  expect table_rows(tab) == ["Founders 24 9 38% 38% 38% 172 days 27.2 years"]
  expect tab.texts(css(".group strong")) == ["38%", "38%"]
}

test "rough dates enter a curve by their counted days, and nobody is said to be left out" {
  tab = open_staying(shown: club_from(years_and_months))
  expect table_rows(tab)[0] == "Founders 2 0 100% 50% All left 5.0 years 10.0 years"
  expect not tab.screen().contains("eft out")
}

test "someone with an unknown leaving is counted, but is left out of the curves" {
  tab = open_staying(shown: club_from(unknown_leavings))
  expect tab.texts(css("thead th"))[..4] == ["Layer", "Joined", "Still here", "Left out"]
  expect table_rows(tab) == [
    "Founders 3 0 1 100% 50% Not known 4.0 years 9.0 years",
    "2001 1 1 0 100% 100% 100% Not yet 26.2 years",
    "2002 1 1 0 100% 100% 100% Not yet 25.2 years",
    "2003 1 0 1 Not known Not known Not known Not known Not known",
  ]
  expect tab.has_text(css(".alert"), "That can skew their layer's figures")
  tab.type(css("#years"), "10")
  expect tab.texts(css(".group p")) == [
    "Not known how many stay over 10 years.",
    "3 joined, 3 left, 0 still here. 1 left out of the curve.",
    "50% stay over 10 years.",
    "6 joined, 4 left, 2 still here. 2 left out of the curve.",
  ]
  tab.type("With", "2003")
  expect tab.value("With") == "2003" and tab.texts(css(".group strong"))[1] == "Not known"
}

test "someone who comes back after an unknown leaving is still here, and is still left out" {
  (return_row, figures) =
    each(("", "2 1 1 100% 100% 100% Not known"), ("\nBo,2010,", "2 2 1 100% 100% 100% Not yet"))
  tab = open_staying(shown: club_from(maybe_outnumbered + return_row))
  expect table_rows(tab)[0] == "Founders {figures} 27.2 years"
}

test "a club in which every leaving is unknown has no curve at all" {
  tab = open_staying(shown: club_from("Ann,2010-03-01,?"))
  tab.type("Slide the layers", "2")
  wait(500ms)
  expect tab.texts(css(".group strong")) == ["Not known", "Not known"]
  expect not is_painted(tab, 0.4, 1.0)
}

// The choir's chart is 17 years wide. `height` is from 0 at its bottom to 1 at its top.
fn spot(tab: BrowserTab, years: F64, height: F64) -> (F64, F64) {
  box = tab.bounding_box(css("#strata"))
  (66.0 + (box.width - 86.0) * years / 17.0, 14.0 + (box.height - 60.0) * (1.0 - height))
}

fn is_painted(tab: BrowserTab, years: F64, height: F64) -> Bool {
  (x, y) = spot(tab, years, height)
  tab.color_at(css("#strata"), x, y).a > 220
}

// The top row is Gus, who joined 14.2 years in, and has stayed 2.8.
test "a layer slides to the beginning, and is no longer than it has been watched" {
  tab = open_staying()
  wait(500ms)
  places = [0.2, 2.7, 3.0, 14.0, 14.4, 16.9]
  expect places.filter(years => is_painted(tab, years, 0.8)) == [14.4, 16.9]
  tab.click("Slide to a common beginning")
  wait(2s)
  expect places.filter(years => is_painted(tab, years, 0.8)) == [0.2, 2.7]
}

test "the slider takes over from a glide" {
  tab = open_staying()
  tab.click("Overlay the curves")
  wait(500ms)
  tab.type("Slide the layers", "0.5")
  wait(3s)
  expect tab.value("Slide the layers") == "0.5" and is_painted(tab, 8.0, 0.8)
}

// Of everyone, 6/7 stay past 2.5 years. Gus and Ed are set aside, and then Bo, Flo and Ann leave
// in turn, which leaves a quarter of that.
test "two groups are read at the same length of stay" {
  tab = open_staying()
  expect tab.texts(css(".group p")) == [
    "100% stay over 5 years.",
    "2 joined, 2 left, 0 still here.",
    "86% stay over 5 years.",
    "7 joined, 4 left, 3 still here.",
  ]
  tab.type(css("#years"), "10")
  expect tab.texts(css(".group strong")) == ["All left", "21%"]
  tab.type("With", "2024")
  expect tab.is_visible("Too soon to say. The longest stay so far is 2.8 years.")
}

test "a layer that's clicked is drawn at its own shares, and no further than it was watched" {
  tab = open_staying()
  wait(500ms)
  (x, y) = spot(tab, 3.0, 0.5)
  tab.finger_down(css("#strata"), x, y)
  tab.finger_up()
  expect tab.value("Compare") == "2011"
  tab.type("Slide the layers", "2")
  wait(500ms)
  expect is_painted(tab, 6.5, 0.75) and is_painted(tab, 15.3, 0.375)
  expect is_painted(tab, 12.5, 3.0 / 14.0)
  expect not is_painted(tab, 8.5, 0.75) and not is_painted(tab, 15.9, 0.375)
}

test "everyone stands in for a compared layer that has been erased" {
  tab = open_staying()
  tab.type("Compare", "2024")
  tab.click("Members")
  tab.click("Edit Gus")
  tab.click("Erase")
  tab.click("How long they stayed")
  expect tab.value("Compare") == "Everyone"
}

test "for someone who prefers less motion, the layers don't glide" {
  tab = open_staying()
  tab.set_reduced_motion(true)
  tab.click("Overlay the curves")
  wait(500ms)
  expect tab.value("Slide the layers") == "2"
}

// A bud stands eight pixels above its curve.
fn has_bud(tab: BrowserTab, years: F64, height: F64) -> Bool {
  (x, y) = spot(tab, years, height)
  tab.color_at(css("#strata"), x, y - 8.0).a > 220
}

// Counts the buds over a level stretch of a curve, in steps that are narrower than a bud.
fn buds_along(tab: BrowserTab, from: F64, to: F64, height: F64) -> Int {
  var buds = 0, was_on_bud = false, years = from
  while years < to {
    is_on_bud = has_bud(tab, years, height)
    if is_on_bud and not was_on_bud { buds += 1 }
    was_on_bud = is_on_bud
    years += 0.06
  }

  buds
}

// Until the three layers are overlaid, each fills 88% of its row.
fn height_in(row: Int, share: F64) -> F64 { (F64(row) + share * 0.88) / 3.0 }

// 2011's layer starts 0.92 years in. Ed has stayed for 4.41 years, and Di for 15.67.
test "each layer has a bud for everyone who's still here, and none for those who left" {
  set_time_limit(3m)
  tab = open_staying()
  wait(500ms)
  expect has_bud(tab, 5.33, height_in(1, 0.75)) and has_bud(tab, 16.59, height_in(1, 0.375))
  expect has_bud(tab, 17.0, height_in(2, 1.0))
  for (row, share, from, to, buds) in [
    (0, 1.0, 0.0, 5.3, 0),
    (0, 0.5, 5.3, 9.3, 0),
    (1, 1.0, 0.9, 3.6, 0),
    (1, 0.75, 3.6, 8.6, 1),
    (1, 0.375, 8.6, 17.2, 1),
    (2, 1.0, 14.0, 17.2, 1),
  ] {
    expect buds_along(tab, from, to, height_in(row, share)) == buds
  }
}

test "a compared curve keeps its buds when the layers are overlaid" {
  set_time_limit(3m)
  tab = open_staying()
  tab.type("Slide the layers", "2")
  wait(500ms)
  (early, late) = (6.0 / 7.0, 3.0 / 14.0)
  expect has_bud(tab, 2.83, early) and has_bud(tab, 4.41, early) and has_bud(tab, 15.67, late)
  expect buds_along(tab, 2.6, 4.9, early) == 2 and buds_along(tab, 9.2, 17.2, late) == 1
}

fn layer_names(tab: BrowserTab) -> List<Text> { tab.texts(css("tbody strong")) }

fn compared(tab: BrowserTab) -> List<Text> { [tab.value("Compare"), tab.value("With")] }

test "by decade, the table and both lists have the founders and each decade that anyone joined in" {
  tab = open_staying(shown: club_from(three_decades))
  expect layer_names(tab) == ["Founders", "1979", "1980", "1984", "1989", "2000"]
  (founders, cards) = (table_rows(tab)[0], tab.texts(css(".group p")))
  expect cards[2..] == ["57% stay over 5 years.", "7 joined, 6 left, 1 still here."]
  tab.click("By decade")
  expect table_rows(tab) == [
    founders,
    "1970s 1 0 100% All left All left 2.0 years 2.0 years",
    "1980s 4 0 75% 50% 25% 3.0 years 12.0 years",
    "2000s 1 1 100% 100% 100% Not yet 27.2 years",
  ]
  expect compared(tab) == ["Founders", "Everyone"] and tab.texts(css(".group p")) == cards
  for side in 0..2 {
    expect tab.texts(css(".side-{side} option"))
      == ["Everyone", "Founders", "1970s", "1980s", "2000s"]
  }
}

test "a compared year becomes its decade, and a decade its earliest year" {
  tab = open_staying(shown: club_from(three_decades))
  tab.type("Compare", "1984")
  tab.click("By year")
  expect compared(tab) == ["1984", "Everyone"]
  tab.click("Overlay the curves")
  wait(3s)
  tab.click("By decade")
  expect compared(tab) == ["1980s", "Everyone"]
  expect tab.texts(css(`.sheet [aria-pressed="true"]`)) == ["By decade", "Overlay the curves"]
  expect tab.texts(css(".side-0 p"))
    == ["50% stay over 5 years.", "4 joined, 4 left, 0 still here."]
  tab.type("With", "1970s")
  tab.type(css("#years"), "10")
  tab.click("By year")
  expect compared(tab) == ["1980", "1979"] and tab.value(css("#years")) == "10"
}

test "everyone goes on standing in for an erased year, though its decade has others" {
  tab = open_staying(shown: club_from(three_decades))
  tab.type("Compare", "1989")
  tab.click("Members")
  tab.click("Edit Flo")
  tab.click("Erase")
  tab.click("How long they stayed")
  tab.click("By decade")
  expect compared(tab) == ["Everyone", "Everyone"]
}

// Clicks up the chart, and returns the layers that are compared in turn.
fn rows_from_bottom(tab: BrowserTab) -> List<Text> {
  wait(500ms)
  var labels = List<Text>()
  for i in 0..8 {
    (x, y) = spot(tab, 8.0, (F64(i) + 0.5) / 8.0)
    tab.finger_down(css("#strata"), x, y)
    tab.finger_up()
    if labels.last() != tab.value("Compare") { labels.push(tab.value("Compare")) }
  }

  labels
}

test "the chart has a row for each decade, which a click compares" {
  set_time_limit(3m)
  tab = open_staying(shown: club_from(three_decades))
  tab.click("By decade")
  tab.type("Slide the layers", each("0", "1"))
  expect rows_from_bottom(tab) == ["Founders", "1970s", "1980s", "2000s"]
}

// This chart is 49.2 years wide. Only the 1980s have a curve at 25% after ten years.
test "overlaid, a decade has its own curve, which a click compares" {
  tab = open_staying(shown: club_from(three_decades))
  tab.click("By decade")
  tab.type("Slide the layers", "2")
  wait(500ms)
  scale = 17.0 / 49.16
  (x, y) = spot(tab, 10.0 * scale, 0.25)
  tab.finger_down(css("#strata"), x, y)
  tab.finger_up()
  wait(500ms)
  expect tab.value("Compare") == "1980s"
  expect is_painted(tab, 6.0 * scale, 0.5) and is_painted(tab, 10.0 * scale, 0.25)
  expect not is_painted(tab, 13.0 * scale, 0.25)
}

test "the choice lasts until a reload, and is neither saved nor undone" {
  tab = open_staying(shown: club_from(three_decades))
  saved = tab.stored(:local, "club")
  tab.click("By decade")
  tab.click("Members")
  expect tab.is_disabled("Undo") and tab.stored(:local, "club") == saved
  tab.click("Name and founders")
  tab.type(css("#founders-by"), "1980-01-01")
  tab.click("Save")
  tab.click("How long they stayed")
  expect table_rows(tab) == [
    "Founders 3 0 100% 33% 33% 3.0 years 20.0 years",
    "1980s 3 0 67% 67% 33% 8.0 years 12.0 years",
    "2000s 1 1 100% 100% 100% Not yet 27.2 years",
  ]
  tab.click("Members")
  tab.click("Undo")
  tab.click("How long they stayed")
  expect layer_names(tab) == ["Founders", "1970s", "1980s", "2000s"]
  tab.click("Members")
  tab.click("Redo")
  tab.reload()
  tab.click("How long they stayed")
  expect layer_names(tab) == ["Founders", "1984", "1989", "2000"]
}

test "the island, the roll and the download are the same either way" {
  tab = open_staying(shown: club_from(three_decades))
  [by_year, by_decade] = ["By year", "By decade"].map(choice => {
    tab.click("How long they stayed")
    tab.click(choice)
    tab.click("Island")
    island = tab.screen()
    tab.click("Members")
    tab.click("Download")
    (island, table_rows(tab), tab.downloads().last()?.text())
  }) else panic("there are two choices")

  expect by_year == by_decade and tab.downloads().size == 2
}

// The 2020s start 10 years in. Di has stayed for 1.16 years, and Cy for 6.16.
test "a decade that isn't over has a bud for each of its people who's still here" {
  set_time_limit(3m)
  lines = "Ann,2010-01-01,\nBo,2020-01-01,2022-01-01\nCy,2021-01-01,\nDi,2026-01-01,"
  tab = open_staying(shown: club_from("{lines}\nEd,2020-06-01,2026-06-01"))
  tab.click("By decade")
  expect layer_names(tab) == ["Founders", "2020s"]
  expect table_rows(tab)[1] == "2020s 4 2 100% 67% Too soon 6.0 years 6.2 years"
  wait(500ms)
  buds = [(1.0, 9.8, 12.0), (2.0 / 3.0, 12.0, 15.8), (1.0 / 3.0, 15.9, 17.2)].map(
    ((share, from, to)) => buds_along(tab, from, to, (1.0 + share * 0.88) / 2.0)
  )
  expect buds == [1, 0, 1]
  tab.click("Island")
  expect tab.texts(css(".roll-call dt")) == ["2026", "2021", "Founders"]
}

test "a decade takes rough dates by their counted days, and leaves out unknown leavings" {
  set_time_limit(3m)
  lines = "Ann,1980,\nBo,Dec 1989,1995\nCy,1985,?\nDi,1990,deceased\nEd,1983,1986"
  tab = open_staying(shown: club_from(lines))
  tab.click("By decade")
  expect table_rows(tab)[1..] == [
    "1980s 3 0 1 100% 50% Not known 3.0 years 5.5 years",
    "1990s 1 0 1 Not known Not known Not known Not known Not known",
  ]
  expect rows_from_bottom(tab) == ["Founders", "1980s"]
  tab.click("Island")
  tab.type("Find a member", "Di")
  tab.press("enter")
  expect tab.texts(css(".name-tag")) == ["Di from 1990 to an unknown day"]
  tab.click("Members")
  tab.click("Download")
  expect table_rows(tab).has("Di 1990 1990 Unknown Not known")
  expect tab.downloads()[0].text().contains("Di,1990,Unknown")
}

test "the captions suit the choice" {
  (choice, noun, as_laid, aligned) = each(
    ("By year", "layer", "Each layer starts in its own year.", "A short layer"),
    (
      "By decade",
      "decade",
      "Each decade starts when its first member joined.",
      "A decade with a short row",
    ),
  )
  tab = open_staying(shown: club_from(unknown_leavings))
  tab.click(choice)
  expect tab.has_text(css("figcaption"), as_laid)
  tab.type("Slide the layers", "1")
  expect tab.has_text(css("figcaption"), aligned)
  expect tab.is_visible("Click a {noun} in the picture to compare it.")
  expect tab.texts(css("h2")) == ["How long each intake stayed", "Every {noun}"]
  expect tab.has_text(css(".alert"), "That can skew their {noun}'s figures")
  expect tab.screen().contains("In a small {noun}, one person")
  expect tab.name_of(css("#strata")).starts_with("The {noun}s' staying curves")
}

test "the decades show from a later page of the years" {
  tab = open_staying(shown: sample_club())
  tab.click("Next page")
  tab.click("By decade")
  expect layer_names(tab) == ["Founders", "1970s", "1980s", "1990s", "2000s", "2010s", "2020s"]
}

test "the choice fits a phone" {
  tab = open_staying(shown: club_from(three_decades))
  tab.resize(320, 740)
  for choice in ["By decade", "By year"] {
    tab.click(choice)
    box = tab.bounding_box(choice)
    expect box.x >= 0.0 and box.x + box.width <= 320.0
    expect not tab.overflows_horizontally(css("html"))
  }
}
