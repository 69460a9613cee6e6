import test_tabs { BrowserTab, css }
import ../rules/club { Club }
import ../rules/days { day_of }
import ../rules/person { Spell }
import ./fixtures { open_club }

with test_tabs

// They join in this order, a year apart.
fn open_club_of(names: [Text]) -> BrowserTab {
  var club = Club {}
  for i, name in names { club.roll.add(name, Spell { joined: day_of(2000 + i) }) }

  open_club(club)
}

fn found_by(tab: BrowserTab, typed: Str) -> List<Text> {
  tab.type("Find a member", typed)
  tab.press("enter")
  tab.texts(css(".name-tag strong"))
}

test "Ann can be found among eight whose names have hers in them" {
  tab = open_club_of([
    "Anna", "Hannah", "Joanne", "Danny", "Annie", "Suzanne", "Marianne", "Anne", "Ann",
  ])
  expect found_by(tab, "Ann") == ["Ann"]
}
