// How many more people may be founders, which is what the page warns of.
import ../days { Day }
import ../when { far_off }
import ./evidence { Evidence }
import ./real_lives { Life }

// Counts the others whose dates allow that they joined no later than every founder.
pub fn count_possible_founders(people: [Evidence], founders_by: Day?) -> Size {
  // Once the founders' date has been chosen, it settles who they are.
  if founders_by is not none { return 0 }
  latest = last_day_for_founding(people)
  people.count(person => not person.is_founder and person.first_joining() <= latest)
}

// At least one founder had joined by this day.
fn last_day_for_founding(people: [Evidence]) -> Int {
  claim result == far_off
    or people.any(it => it.is_founder and it.spells.any(spell => spell.last_joining == result))

  var latest = far_off
  for person in people {
    if not person.is_founder { continue }
    for spell in person.spells { latest = min(latest, spell.last_joining) }
  }

  latest
}

// Whatever the real dates were, anyone else who joined as early as the founders is counted.
pub proof fn no_founder_is_missed(club: [Life], people: [Evidence]) {
  require people == club.map(life => life.known) and club.all(life => life.is_possible())
  claim club.count(life => not life.known.is_founder and joined_first(life, club))
    <= count_possible_founders(people, none)

  latest = last_day_for_founding(people)

  // A founder had really joined by then, and so had anyone who joined no later than they did.
  prove latest == far_off
    or club.any(life => life.known.is_founder and life.real.any(spell => spell.joined <= latest))
  prove every life in club {
    not joined_first(life, club) or life.real.any(spell => spell.joined <= latest)
  }
}

spec fn joined_first(life: Life, club: [Life]) -> Bool {
  life.real.any(
    spell => club.all(
      other => not other.known.is_founder or other.real.all(it => spell.joined <= it.joined)
    )
  )
}
