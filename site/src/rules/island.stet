// The island as it is on one day.
import ./days { Day }
import ./history { History, Intake }

// Returns the reeds of each layer that has any, from the oldest layer up. A reed is a person's
// place in the history.
pub fn layers_on(history: History, day: Day) -> Map<Intake, List<Size>> {
  // Every member has a reed, in the layer of their own intake.
  claim every who in 0..history.people.size {
    if history.people[who].is_member_on(day) {
      result.get(history.intake_of(history.people[who])) is some(reeds) and reeds.has(who)
    }
  }

  // Every reed is a member's, and nobody has one in another layer.
  claim every intake, reeds in result {
    every who in reeds {
      who < history.people.size
        and history.people[who].is_member_on(day)
        and history.intake_of(history.people[who]) == intake
    }
  }

  // Nobody has two in one layer.
  claim every _, reeds in result {
    every later in 0..reeds.size {
      every earlier in 0..later { reeds[earlier] < reeds[later] }
    }
  }

  // So there are as many reeds as members.
  claim result.values().sum(reeds => reeds.size)
    == history.people.count(person => person.is_member_on(day))

  var layers = Map<Intake, List<Size>>()
  for who, person in history.people {
    if person.is_member_on(day) {
      layers.get_or_insert(history.intake_of(person), []).push(who)
    }
  }

  layers
}

// For how many days a reed stays in sight after it has come loose.
pub const drift_days = 1000

pub data Drifter { who: Size, days_away: Int }

// Returns those who had lately left on `day`, and hadn't come back.
pub fn adrift_on(history: History, day: Day) -> List<Drifter> {
  // A member is never seen drifting away, even one who once left.
  claim every drifter in result {
    drifter.who < history.people.size and not history.people[drifter.who].is_member_on(day)
  }

  // Everyone who has lately left is.
  claim every who in 0..history.people.size {
    if history.people[who].away_since(day) is some(left) and day - left < drift_days {
      result.any(drifter => drifter.who == who)
    }
  }

  // Nobody else is, and each has drifted since the day that they last left.
  claim every drifter in result {
    history.people.get(drifter.who)?.away_since(day) is some(left)
      and drifter.days_away == day - left
      and drifter.days_away < drift_days
  }

  // Nobody drifts twice, even one who has left twice.
  claim every i in 1..result.size { result[i - 1].who < result[i].who }

  var adrift = List<Drifter>()
  for who, person in history.people {
    left = person.away_since(day) else continue
    if day - left < drift_days { adrift.push(Drifter { who, days_away: day - left }) }
  }

  adrift
}
