import test_tabs { css, open_tab }
import ./rules/days { day_of }
import ./views/fixtures { open_choir }

with test_tabs

test "the sample club began as one layer of founders" {
  tab = open_tab("/")
  expect tab.texts(css(".caption h2")) == ["March 1, 2027"]
  tab.type("Timeline", "{day_of(1977, 4, 16)}")
  expect tab.texts(css(".headcount")) == ["14 members, all of them founders"]
  expect tab.name_of(css("#island")) == "An island of 14 reeds in 1 layer, with 0 drifting away"
}

test "the reeds on a date are the members on that date" {
  tab = open_choir()
  for (date, headcount, island) in [
    ("2010-03-01", "2 members, all of them founders", "2 reeds in 1 layer, with 0"),
    ("2011-12-31", "6 members, 2 of them founders", "6 reeds in 2 layers, with 0"),
    ("2012-01-01", "5 members, 2 of them founders", "5 reeds in 2 layers, with 1"),
    ("2014-01-14", "3 members, 1 of them a founder", "3 reeds in 2 layers, with 3"),
    ("2014-01-15", "4 members, 2 of them founders", "4 reeds in 2 layers, with 2"),
    ("2020-09-30", "1 member, not a founder", "1 reed in 1 layer, with 2"),
    ("2027-03-01", "3 members, none of them founders", "3 reeds in 2 layers, with 0"),
  ] {
    tab.type("Date shown", date)
    expect tab.texts(css(".headcount")) == [headcount]
    expect tab.name_of(css("#island")) == "An island of {island} drifting away"
  }
}

test "a saved club in which someone is doubled is refused" {
  tab = open_choir()
  saved = tab.stored(:local, "club") else panic("the choir is saved")
  tab.store(:local, "club", saved.replace(`"Bo"`, `"Ann"`))
  tab.reload()
  expect tab.has_text(css(".alert"), "couldn't be read")
  expect tab.texts(css(".club-name")) == ["Heron Reach Rowing Club"]
}

test "every chapter fits a phone" {
  tab = open_choir()
  tab.resize(360, 740)
  for chapter in Chapter.all {
    tab.click(chapter.label)
    expect not tab.overflows_horizontally(css("html"))
  }
}
