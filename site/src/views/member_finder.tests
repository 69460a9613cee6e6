import test_tabs { BrowserTab, css, role }
import unicode
import ../rules/club { Club }
import ../rules/days { day_of }
import ../rules/person { Spell }
import ./fixtures { open_club }

with test_tabs

// They join in this order, a year apart.
fn open_club_of(names: [Text]) -> BrowserTab {
  var club = Club {}
  for i, name in names { club.roll.add(name, Spell { joined: day_of(2000 + i) }) }

  open_club(club)
}

fn found_by(tab: BrowserTab, typed: Str) -> List<Text> {
  tab.type("Find a member", typed)
  tab.press("enter")
  tab.texts(css(".name-tag strong"))
}

test "Ann can be found among eight whose names have hers in them" {
  tab = open_club_of([
    "Anna", "Hannah", "Joanne", "Danny", "Annie", "Suzanne", "Marianne", "Anne", "Ann",
  ])
  expect found_by(tab, "Ann") == ["Ann"]
}

// Each name is part of those before it, or differs from one only by an accent.
test "everyone is found by their whole name, however it's typed" {
  set_time_limit(3m)
  names = List.filled_by(10, i => "A" + "h".repeat(9 - i)) + ["Á"]
  tab = open_club_of(names)
  for name in names { expect found_by(tab, " {unicode.lower(name)} ") == [name] }
}

test "part of a name is found with any apostrophe or dash" {
  set_time_limit(3m)
  names: List<Text> = ["Al O'Neil-Ray", "Bo O’Neil‐Ray", "Cy O‘Neil‑Ray", "Di OʼNeil–Ray"]
  tab = open_club_of(names + ["Ed ONeil Ray"])
  for name in names {
    tab.type("Find a member", name[3..])
    expect tab.texts(role(:option)) == names
  }
}
