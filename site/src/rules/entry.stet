// Checks what a secretary types before it goes on the roll.
import time { Date }
import ./days { Day }
import ./person { Overlap, Spell }
import ./roll { Roll, tidy }

// Any earlier year is a short one, such as 87, that was meant as 1987.
const earliest_year = 1000

pub data Dates { joined: Date? = none, left: Date? = none }

pub type Mistake =
  | no_name
  | no_joining_date
  | short_year
  | joins_in_future
  | leaves_too_soon
  | overlap(Overlap)

// A leaving date may be in the future, for someone who has given notice.
fn spell_from(dates: Dates, today: Day) -> Spell {
  joined = dates.joined else fail Mistake.no_joining_date
  if min(joined.year, dates.left?.year else earliest_year) < earliest_year {
    fail Mistake.short_year
  }

  first_day = joined.day_number()
  if first_day > today { fail Mistake.joins_in_future }
  left = dates.left?.day_number() else return Spell { joined: first_day }
  if left <= first_day { fail Mistake.leaves_too_soon }
  Spell { joined: first_day, left }
}

pub fn enter(edit members: Roll, name: Str, dates: Dates, today: Day) {
  claim if fails { members == old members }

  if tidy(name).is_empty() { fail Mistake.no_name }
  spell = spell_from(dates, today)
  members.add(tidy(name), spell) catch overlap { fail Mistake.overlap(overlap) }
}

// Replaces all that's known of a person. If they're given someone else's name, the two become one.
pub fn correct(edit members: Roll, old_name: Str, name: Str, spells: [Dates], today: Day) {
  claim if fails { members == old members }

  if spells.is_empty() { fail Mistake.no_joining_date }
  var corrected = members
  corrected.remove(old_name)
  for dates in spells { enter(edit corrected, name, dates, today) }

  members = corrected
}
