import ./days { day_of }
import ./person { Spell }
import ./roll { Roll }

fn small_club(founders_by: Day?) -> History {
  var roll = Roll()
  roll.add("Di", Spell { joined: day_of(2001) })
  roll.add("Ann", Spell { joined: day_of(2000, 3, 1), left: day_of(2002) })
  roll.add("Ann", Spell { joined: day_of(2003) })
  roll.add("Bo", Spell { joined: day_of(2000, 3, 2), left: day_of(2003) })
  roll.add("Cy", Spell { joined: day_of(2000, 12, 31) })
  History(roll, founders_by, day_of(2010))
}

fn names_on(history: History, day: Day) -> List<Text> {
  layers_on(history, day).map((intake, reeds) => {
    names = reeds.map(who => history.people[who].name)
    "{intake.label()}: {names.join(" ")}"
  })
}

test "each year's newcomers lie on those before them" {
  history = small_club(none)
  expect names_on(history, day_of(2000, 2, 29)).is_empty()
  expect names_on(history, day_of(2000, 3, 1)) == ["Founders: Ann"]
  expect names_on(history, day_of(2001)) == ["Founders: Ann", "2000: Bo Cy", "2001: Di"]
}

test "the founders can include those who joined a little later, but always include the first" {
  expect names_on(small_club(day_of(2000, 3, 2)), day_of(2001))[0] == "Founders: Ann Bo"
  expect names_on(small_club(day_of(1990)), day_of(2001))[0] == "Founders: Ann"
}

test "someone who rejoins stops drifting, and goes back to their old layer" {
  history = small_club(none)
  expect adrift_on(history, day_of(2002, 1, 11)) == [Drifter { who: 0, days_away: 10 }]
  expect adrift_on(history, day_of(2003)) == [Drifter { who: 1, days_away: 0 }]
  expect names_on(history, day_of(2003)) == ["Founders: Ann", "2000: Cy", "2001: Di"]
  expect adrift_on(history, day_of(2006)).is_empty()
}
