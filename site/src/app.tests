import test_tabs { css, open_tab }
import ./rules/days { day_of }

with test_tabs

test "the sample club began as one layer of founders" {
  tab = open_tab("/")
  expect tab.texts(css(".caption h2")) == ["March 1, 2027"]
  tab.type("Timeline", "{day_of(1977, 4, 16)}")
  expect tab.texts(css(".headcount")) == ["14 members, all of them founders"]
  expect tab.name_of(css("#island")) == "An island of 14 reeds in 1 layer, with 0 drifting away"
}
