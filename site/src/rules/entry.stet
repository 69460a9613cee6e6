// Checks what a secretary types before it goes on the roll.
import time { Date }
import ./days { Day }
import ./person { Overlap, Person, Spell }
import ./roll { Roll, key_of, tidy }

// Any earlier year is a short one, such as 87, that was meant as 1987.
const earliest_year = 1000

pub data Dates { joined: Date? = none, left: Date? = none }

pub type Mistake =
  | no_name
  | no_joining_date
  | short_year
  | joins_in_future
  | leaves_too_soon
  | overlap(Overlap)
  | changed_meanwhile

// The spell that some dates stand for, if they stand for one.
pub spec fn Dates.spell(self) -> Spell? {
  (joined, left) = (try @joined?.day_number(), @left?.day_number())
  if left is some(day) and day <= joined { none } else { Spell { joined, left } }
}

// Years have four digits. A leaving date may be in the future, for someone who has given notice.
spec fn Dates.are_valid(self, today: Day) -> Bool {
  @spell() is not none
    and (@joined is some(joined) and joined.year >= 1000 and joined.day_number() <= today)
    and not (@left is some(left) and left.year < 1000)
}

spec fn Dates.overlap(self, other: Spell?) -> Bool {
  @spell() is some(given) and other is some(existing) and existing.overlaps(given)
}

fn spell_from(dates: Dates, today: Day) -> Spell {
  claim succeeds == dates.are_valid(today)
  claim if succeeds { dates.spell() == result }

  joined = dates.joined else fail Mistake.no_joining_date
  if min(joined.year, dates.left?.year else earliest_year) < earliest_year {
    fail Mistake.short_year
  }

  first_day = joined.day_number()
  if first_day > today { fail Mistake.joins_in_future }
  left = dates.left?.day_number() else return Spell { joined: first_day }
  if left <= first_day { fail Mistake.leaves_too_soon }
  Spell { joined: first_day, left }
}

pub fn enter(edit members: Roll, name: Str, dates: Dates, today: Day) {
  spec their_key = key_of(tidy(name))
  spec earlier = (old members).spells_under(their_key)
  claim if fails { members == old members }

  // Only a mistake is refused.
  claim succeeds
    == (not tidy(name).is_empty()
      and dates.are_valid(today)
      and earlier.all(other => not dates.overlap(other)))

  // The person has just the dates that were given, along with any that they had.
  claim if succeeds {
    dates.spell() is some(given)
      and is_permutation(members.spells_under(their_key), earlier + [given])
  }

  // Nobody else is changed, lost or added.
  claim every key: Text {
    key == their_key or members.people.get(key) == (old members).people.get(key)
  }

  if tidy(name).is_empty() { fail Mistake.no_name }
  spell = spell_from(dates, today)
  members.add(tidy(name), spell) catch overlap { fail Mistake.overlap(overlap) }
}

// Replaces all that's known of a person. If they're given someone else's name, the two become one.
// `seen` is the record that the secretary was shown, which another tab may since have changed.
pub fn correct(edit members: Roll, seen: Person, name: Str, spells: [Dates], today: Day) {
  spec old_key = key_of(seen.name)
  spec new_key = key_of(tidy(name))
  spec merged = if new_key == old_key { [] } else { (old members).spells_under(new_key) }
  claim if fails { members == old members }

  // Only a mistake is refused, or a correction that would replace what the secretary hasn't seen.
  claim succeeds
    == ((old members).people.get(old_key) == seen
      and not tidy(name).is_empty()
      and not spells.is_empty()
      and all_fit(spells, merged, today))

  // The person has just the dates that were given, along with those of anyone they're merged with.
  claim if succeeds {
    is_permutation(
      members.spells_under(new_key),
      merged + spells.filter_map(dates => dates.spell()),
    )
  }

  // They aren't also left under their old name, and nobody else is changed, lost or added.
  claim if succeeds { new_key == old_key or not members.people.has(old_key) }
  claim every key: Text {
    key == old_key or key == new_key or members.people.get(key) == (old members).people.get(key)
  }

  var corrected = members
  erase(edit corrected, seen)
  if spells.is_empty() { fail Mistake.no_joining_date }
  for at, dates in spells {
    spec so_far = corrected.spells_under(new_key)

    invariant at == 0 or not tidy(name).is_empty()
    invariant all_fit(spells[..at], merged, today)
    invariant is_permutation(so_far, merged + spells[..at].filter_map(it => it.spell()))
    invariant every spell in so_far {
      merged.has(spell) or spells[..at].any(it => it.spell() == spell)
    }

    invariant every spell in merged { so_far.has(spell) }
    invariant every done in spells[..at] { done.spell() is some(spell) and so_far.has(spell) }

    enter(edit corrected, name, dates, today)
  }

  members = corrected
}

pub fn erase(edit members: Roll, seen: Person) {
  spec their_key = key_of(seen.name)
  claim succeeds == ((old members).people.get(their_key) == seen)
  claim if fails { members == old members } else { not members.people.has(their_key) }
  claim every key: Text {
    key == their_key or members.people.get(key) == (old members).people.get(key)
  }

  if members.find(seen.name) != seen { fail Mistake.changed_meanwhile }
  members.remove(seen.name)
}

// Whether each of the spells is valid, and clear of the others and of those that are `kept`.
spec fn all_fit(spells: [Dates], kept: [Spell], today: Day) -> Bool {
  every at, dates in spells {
    dates.are_valid(today)
      and kept.all(other => not dates.overlap(other))
      and every earlier in 0..at { not dates.overlap(spells[earlier].spell()) }
  }
}
