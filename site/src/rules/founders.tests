import ./helpers { Entry, Season, roll_of, season_days }
import ./person { Spell }
import ./roll { Roll }

fn club_of(spells: [(Str, Day, Day?)], today: Day = 100) -> History {
  var roll = Roll()
  for (name, joined, left) in spells { roll.add(name, Spell { joined, left }) }

  History(roll, none, today)
}

test "a club with nobody in it has no such days" {
  expect minority_day(club_of([])) is none and last_founder_day(club_of([])) is none
}

test "a tie is not a minority" {
  expect minority_day(club_of([("Ann", 0, none), ("Bo", 10, none)])) is none
  expect minority_day(club_of([("Ann", 0, none), ("Bo", 10, none), ("Cy", 20, none)])) == 20
}

test "a founder's leaving can tip the balance" {
  history = club_of([("Ann", 0, none), ("Al", 0, 30), ("Bo", 10, none), ("Cy", 20, none)])
  expect minority_day(history) == 30 and last_founder_day(history) is none
}

test "one newcomer who replaces another on the same day tips nothing" {
  expect minority_day(club_of([("Ann", 0, none), ("Bo", 10, 20), ("Cy", 20, none)])) is none
}

test "a founder who comes back hasn't yet left for good" {
  expect last_founder_day(club_of([("Ann", 0, 10), ("Ann", 20, none)])) is none
  expect last_founder_day(club_of([("Ann", 0, 10), ("Al", 0, 25), ("Ann", 20, 30)])) == 30
}

test "a day that hasn't come is not marked" {
  spells: List<(Str, Day, Day?)> = [("Ann", 0, 50), ("Bo", 10, none)]
  expect minority_day(club_of(spells, 49)) is none and last_founder_day(club_of(spells, 49)) is none
  expect minority_day(club_of(spells, 50)) == 50 and last_founder_day(club_of(spells, 50)) == 50
}

test "a walk through every day finds the same minority day" (entries: List<Entry>, now: Season) {
  history = History(roll_of(entries), none, now * season_days)
  var first: Day? = none
  for day in reverse 0..=history.today {
    here = history.people.filter(person => person.is_member_on(day))
    if 2 * here.count(it => it.first_joined() == history.first_day()) < here.size { first = day }
  }

  expect minority_day(history) == first
}
