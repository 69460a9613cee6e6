import test_tabs { css }
import ./fixtures { choir, open_staying }

with test_tabs

// Of everyone, 6/7 stay past 2.5 years. Gus and Ed are set aside, and then Bo, Flo and Ann leave
// in turn, which leaves a quarter of that.
test "two groups are read at the same length of stay" {
  tab = open_staying(choir())
  expect tab.texts(css(".group p")) == [
    "100% stay over 5 years.",
    "2 joined, 2 left, 0 still here.",
    "86% stay over 5 years.",
    "7 joined, 4 left, 3 still here.",
  ]
  tab.type(css("#years"), "10")
  expect tab.texts(css(".group strong")) == ["All left", "21%"]
  tab.type("With", "2024")
  expect tab.is_visible("Too soon to say. The longest stay so far is 2.8 years.")
}

test "everyone stands in for a compared layer that has been erased" {
  tab = open_staying(choir())
  tab.type("Compare", "2024")
  tab.click("Members")
  tab.click("Edit Gus")
  tab.click("Erase")
  tab.click("How long they stayed")
  expect tab.value("Compare") == "Everyone"
}
