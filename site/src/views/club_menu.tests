import test_tabs { css }
import ./fixtures { open_choir_roll, open_club, table_rows }

with test_tabs

test "the sample gives way to an empty roll without a question" {
  tab = open_club(sample_club())
  tab.click("Start your own")
  expect tab.is_visible("Nobody is on the roll yet. Begin with the founders.")
  expect not tab.is_visible("Start your own")
}

test "a real club is replaced only after asking, and Undo brings it back" {
  tab = open_choir_roll()
  tab.click("Change club")
  tab.click("Start a new club")
  tab.click("Cancel")
  expect table_rows(tab).size == 7
  tab.click("Change club")
  tab.click("Show the sample club")
  tab.click("Replace it")
  expect tab.texts(css(".club-name")) == ["Heron Reach Rowing Club"]
  tab.click("Members")
  tab.click("Undo")
  expect table_rows(tab).size == 7
}

test "the club can be named, and later arrivals counted as founders" {
  tab = open_choir_roll()
  tab.click("Name and founders")
  tab.type("The club's name", "The Larks")
  tab.type(css("#founders-by"), "2011-07-01")
  tab.click("Save")
  tab.click("Island")
  expect tab.texts(css(".caption p")) == ["The Larks", "3 members, 1 of them a founder"]
}
