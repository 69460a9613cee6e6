// How the founders gave way to those who came after them.
import ./days { Day }
import ./history { History }
import ./person { Person }

pub data Census { members: Size, founders: Size }

pub fn census_on(history: History, day: Int) -> Census {
  Census {
    members: history.people.count(person => person.is_member_on(day)),
    founders: history.people.count(
      person => history.is_founder(person) and person.is_member_on(day)
    ),
  }
}

// Exactly half is not yet a minority.
pub fn Census.has_founders_in_minority(self) -> Bool { @founders < @members - @founders }

// Returns the first day on which the other members outnumbered the founders.
pub fn minority_day(history: History) -> Day? {
  claim if result is some(day) {
    day <= history.today and census_on(history, day).has_founders_in_minority()
  }

  claim every earlier: Day {
    if earlier <= history.today and (result is none or result is some(day) and earlier < day) {
      not census_on(history, earlier).has_founders_in_minority()
    }
  }

  // Up to `founders_by`, every member is a founder.
  var day: Int = history.founders_by
  while day <= history.today {
    if census_on(history, day).has_founders_in_minority() { return day }
    day = next_change(history.people, day, history.today + 1)
  }

  none
}

// Returns the first day after `day` on which anyone joins or leaves, or `limit` if that's sooner.
fn next_change(people: [Person], day: Int, limit: Int) -> Int {
  require day < limit
  claim day < result <= limit
  claim every person in people {
    every between in day..result { person.is_member_on(between) == person.is_member_on(day) }
  }

  var next = limit
  for person in people {
    for spell in person.spells {
      if day < spell.joined < next { next = spell.joined }
      if spell.left is some(left) and day < left < next { next = left }
    }
  }

  next
}

// Returns the day on which the last founder left, unless one is a member today.
pub fn last_founder_day(history: History) -> Day? {
  spec founders = history.people.filter(person => history.is_founder(person))
  claim if result is some(day) {
    day <= history.today
      and founders.any(founder => founder.is_member_on(day - 1))
      and every founder in founders {
        every since in day..=history.today { not founder.is_member_on(since) }
      }
  }

  claim (result is none)
    == (founders.any(founder => founder.is_member_on(history.today))
      or founders.all(founder => history.today < founder.first_joined()))

  var last: Day? = none
  for person in history.people {
    if not history.is_founder(person) { continue }
    if person.is_member_on(history.today) { return none }
    left = person.away_since(history.today) else continue
    last = max(left, last else left)
  }

  last
}
