import test_tabs { BrowserTab, css }
import ../rules/club { Club }
import ../rules/days { day_of }
import ./fixtures { choir, club_from, import_rows, open_club, open_roll, saved_club, store_club }

with test_tabs

const years_only = "Ann,1980,\nBo,1980,\nCy,1980,"
const displaced = years_only + "\nDi,1980-03-01,1981-01-01"

fn warnings(tab: BrowserTab) -> List<Text> { tab.texts(css(".founders-warning strong")) }

fn marked(tab: BrowserTab) -> List<Text> { tab.texts(css(".milestones li")) }

fn choose(tab: BrowserTab, date: Str) {
  tab.click("Choose the founders' date")
  expect tab.is_focused(css("#founders-by"))
  tab.type(css("#founders-by"), date)
  tab.click("Save")
}

test "one full date doesn't push out the founders without a warning, which leads to their date" {
  set_time_limit(3m)
  tab = open_roll(Club {})
  tab.resize(360, 740)
  import_rows(tab, displaced)
  tab.click("Island")
  expect marked(tab)[0] == "The first layer is laid March 1, 1980 1 founder begins the club."
  expect marked(tab)[2] == "The last founder leaves January 1, 1981 Farewell to Di."
  expect warnings(tab) == ["3 more people may be founders."]
  expect not tab.overflows_horizontally(css("html"))
  expect not tab.overflows_horizontally(css(".founders-warning"))

  choose(tab, "1980-12-31")
  expect warnings(tab).is_empty() and tab.is_focused(css("#go-to-founding"))
  expect marked(tab)[2] == "The last founder leaves Not so far Still here: Ann, Bo, and Cy."
  expect tab.texts(css(".headcount")) == ["3 members, all of them founders"]

  tab.click("Members")
  tab.click("Undo")
  tab.click("Island")
  expect warnings(tab) == ["3 more people may be founders."]

  // Saving with no date chooses nothing.
  choose(tab, "")
  expect warnings(tab) == ["3 more people may be founders."]

  choose(tab, "1980-03-01")
  expect warnings(tab).is_empty() and saved_club(tab)?.founders_by == day_of(1980, 3, 1)
  expect marked(tab)[0] == "The first layer is laid March 1, 1980 1 founder begins the club."
}

test "any date that's saved ends the warning, until it's blanked" {
  set_time_limit(3m)
  tab = open_roll(Club {})
  import_rows(tab, displaced)
  tab.click("Island")
  tab.click("Choose the founders' date")
  tab.type(css("#founders-by"), "1980-12-31")
  tab.click("Cancel")
  expect warnings(tab) == ["3 more people may be founders."]

  choose(tab, "1970-01-01")
  expect warnings(tab).is_empty()
  expect marked(tab)[0] == "The first layer is laid March 1, 1980 1 founder begins the club."
  expect marked(tab)[2] == "The last founder leaves January 1, 1981 Farewell to Di."

  tab.click("Members")
  tab.click("Name and founders")
  tab.type(css("#founders-by"), "")
  tab.click("Save")
  tab.click("Island")
  expect warnings(tab) == ["3 more people may be founders."]
}

test "the warning counts those who may have joined no later than every founder" {
  set_time_limit(3m)
  tab = open_club(choir())
  expect warnings(tab).is_empty()
  for (lines, warning) in [
    (years_only + "\nDi,1980,Mar 1980", "3 more people may be founders."),
    (years_only + "\nDi,1980-09-01,", "1 more person may be a founder."),
    ("Ann,1980-03-01,\nBo,Mar 1980,\nCy,May 1980,", "1 more person may be a founder."),
  ] {
    store_club(tab, club_from(lines))
    expect warnings(tab) == [warning]
  }

  store_club(tab, club_from("Ann,1980,\nBo,1980,\nCy,1981,"))
  expect warnings(tab).is_empty()
}
