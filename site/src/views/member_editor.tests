import test_tabs { css, open_tab, role }
import ../rules/club { Club }
import ../rules/days { day_of }
import ../rules/person { Spell }
import ./fixtures { marked_days, club_from, open_choir_roll, open_roll, saved_club, table_rows }

with test_tabs

test "a departure and a return can be recorded together" {
  tab = open_choir_roll()
  tab.click("Edit Di")
  tab.type(css("#left-0"), "2012-07-01")
  tab.click("They came back")
  tab.click("Save")
  expect tab.texts(css("dialog .alert")) == ["A joining date is needed."]
  tab.type("Rejoined on", "2025-03-01")
  tab.click("Save")
  expect table_rows(tab)[3]
    == "Di 2011 Jul 1, 2011 Still here 3.0 Left Jul 1, 2012, rejoined Mar 1, 2025."
}

test "removing someone's first spell moves them to a later layer" {
  tab = open_choir_roll()
  tab.click("Edit Ed")
  tab.click("Remove spell 1")
  expect tab.is_disabled("Remove spell 1")
  tab.click("Save")
  expect table_rows(tab)[5] == "Ed 2023 Jan 1, 2023 Still here 4.2"
}

test "a correction that's refused and then abandoned changes nothing" {
  tab = open_choir_roll()
  before = table_rows(tab)
  tab.click("Edit Cy")
  tab.type("Their name", "Di")
  tab.click("Save")
  expect tab.has_text(css("dialog .alert"), "Di is already down as a member")
  tab.press("escape")
  expect table_rows(tab) == before and tab.is_disabled("Undo")
  tab.click("Edit Cy")
  expect tab.value("Their name") == "Cy"
}

test "taking another person's name is said to be a rejoining before it's saved" {
  var club = Club {}
  club.roll.add("Ann", Spell { joined: day_of(2000), left: day_of(2004) })
  club.roll.add("Anne", Spell { joined: day_of(2010) })
  tab = open_roll(club)
  tab.click("Edit Anne")
  for name in ["Anne", "ANNE", "Annie", ""] {
    tab.type("Their name", name)
    expect tab.count(css("dialog [role=status]")) == 0
  }

  tab.type("Their name", "ann")
  expect tab.texts(css("dialog [role=status]")) == [
    "Ann is already on the roll, so this will count as rejoining. If it's someone else, add an initial or a nickname.",
  ]
  tab.click("Save")
  expect table_rows(tab)
    == ["Ann Founders Jan 1, 2000 Still here 21.2 Left Jan 1, 2004, rejoined Jan 1, 2010."]
}

test "erasing can be undone and redone" {
  tab = open_choir_roll()
  before = table_rows(tab)
  tab.click("Edit Ann")
  tab.click("Erase")
  expect table_rows(tab) == before[1..]
  tab.click("Undo")
  expect table_rows(tab) == before
  tab.click("Redo")
  expect table_rows(tab) == before[1..]
}

test "Undo can't erase what another tab has done since" {
  (first, second) = (open_choir_roll(), open_tab("/"))
  first.click("Edit Ann")
  first.click("Erase")
  second.click("Members")
  second.click("Edit Bo")
  second.click("Erase")
  expect table_rows(first).size == 5 and first.is_disabled("Undo")
}

test "a correction doesn't erase a return that another tab has entered meanwhile" {
  (first, second) = (open_choir_roll(), open_tab("/"))
  first.click("Edit Bo")
  second.click("Members")
  second.click("Edit Bo")
  second.click("They came back")
  second.type("Rejoined on", "2026-01-01")
  second.click("Save")
  first.type("Their name", "Bo Marsh")
  first.click("Save")
  expect table_rows(second)[1]
    == "Bo Founders Mar 1, 2010 Still here 6.3 Left May 1, 2015, rejoined Jan 1, 2026."
  expect first.has_text(css("dialog .alert"), "changed in another tab")
  expect first.value("Their name") == "Bo Marsh"
}

test "a rough date moves the marked days only if it could, and the editor keeps it rough" {
  set_time_limit(3m)
  tab = open_roll(
    club_from("Ann,2000-01-01,2004-01-01\nBo,2000-01-01,2010-01-01\nCy,2001,\nDi,2002,")
  )
  expect marked_days(tab) == ["January 1, 2000", "January 1, 2004", "January 1, 2010"]
  tab.type(role(:field, "Name"), "Ed")
  tab.type("Joined", "2003")
  tab.click("Add member")
  expect marked_days(tab)[1] == "In 2003"
  tab.click("Edit Ann")
  tab.type("Left on", "2010")
  tab.click("Save")
  expect marked_days(tab)[2] == "In 2010"

  before = saved_club(tab)
  tab.click("Edit Cy")
  expect tab.value("Joined on") == "2001"
  tab.click("Save")
  expect saved_club(tab) == before and table_rows(tab)[2] == "Cy 2001 2001 Still here 25.7"
}

test "a leaving that made way for a return goes back when the return is removed" {
  tab = open_roll(club_from("Cy,May 1982,1985\nCy,1985-03-01,?"))
  tab.click("Edit Cy")
  expect ["#joined-0", "#left-0", "#joined-1", "#left-1"].map(id => tab.value(css(id)))
    == ["May 1982", "1985", "1985-03-01", "Unknown"]
  tab.click("Remove spell 2")
  tab.click("Save")
  expect saved_club(tab) == club_from("Cy,May 1982,1985")
}

test "the longest dates can be read whole, on a phone too" {
  tab = open_roll(club_from("Cy,September 1982,2000-09-30"))
  tab.resize(each(360, 500, 1280), 740)
  tab.click("Edit Cy")
  expect ["#joined-0", "#left-0"].all(id => not tab.overflows_horizontally(css(id)))
}
