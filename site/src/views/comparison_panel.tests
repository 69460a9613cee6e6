import test_tabs { css }
import ../rules/club { Club }
import ../rules/helpers { now }
import ../rules/person { Spell }
import ./fixtures { choir, club_from, every_kind_of_figure, open_staying }

with test_tabs

// Of everyone, 6/7 stay past 2.5 years. Gus and Ed are set aside, and then Bo, Flo and Ann leave
// in turn, which leaves a quarter of that.
test "two groups are read at the same length of stay" {
  tab = open_staying(choir())
  expect tab.texts(css(".group p")) == [
    "100% stay over 5 years.",
    "2 joined, 2 left, 0 still here.",
    "86% stay over 5 years.",
    "7 joined, 4 left, 3 still here.",
  ]
  tab.type(css("#years"), "10")
  expect tab.texts(css(".group strong")) == ["All left", "21%"]
  tab.type("With", "2024")
  expect tab.is_visible("Too soon to say. The longest stay so far is 2.8 years.")
}

test "a layer that has no share at that length says why" {
  tab = open_staying(club_from(every_kind_of_figure))
  for (layer, estimate) in [
    ("Founders", "All left within 3.0 years."),
    ("2002", "Not known how many stay over 5 years."),
    ("2025", "Too soon to say. The longest stay so far is 2.2 years."),
  ] {
    tab.type("Compare", layer)
    expect tab.texts(css(".side-0 p"))[0] == estimate
  }
}

test "nothing is known of everyone if the clock is put back to before anyone joined" {
  var club = Club {}
  club.roll.add("Ann", Spell { joined: now + 1 })
  expect open_staying(club).texts(css(".group strong")) == ["Not known", "Not known"]
}

test "everyone stands in for a compared layer that has been erased, until it's back" {
  tab = open_staying(choir())
  tab.type("Compare", "2024")
  tab.click("Members")
  tab.click("Edit Gus")
  tab.click("Erase")
  tab.click("How long they stayed")
  expect tab.value("Compare") == "Everyone"
  tab.click("Members")
  tab.click("Undo")
  tab.click("How long they stayed")
  expect tab.value("Compare") == "2024"
}
