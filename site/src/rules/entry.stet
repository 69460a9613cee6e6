// Checks what a secretary types before it goes on the roll.
import ./days { Day, date_of, day_of }
import ./names { key_of, tidy }
import ./person { Overlap, Person }
import ./roll { Roll }
import ./rough/counted_days { can_be_counted }
import ./when { Dates, When }
import ./written_date { DateOrder, read_typed }

// Any earlier year is a short one, such as 87, that was meant as 1987.
const earliest_day = day_of(1000)

pub type Mistake =
  | no_name
  | no_joining_date
  | unknown_joining
  | not_a_date(Text)
  | short_year
  | joins_in_future
  | leaves_too_soon
  | rough_leaving_not_over
  | unknown_leaving_too_soon
  | overlap(Overlap)
  | changed_meanwhile

pub data TypedDates { joined: Text = "", left: Text = "" }

pub fn TypedDates.read(self, order: DateOrder) -> Dates {
  Dates { joined: when_typed(@joined, order), left: when_typed(@left, order) }
}

fn when_typed(text: Str, order: DateOrder) -> When {
  read_typed(text, order) else fail Mistake.not_a_date(text.trim())
}

// Years have four digits. A full leaving date may be in the future, for someone who has given
// notice.
spec fn are_valid(dates: Dates, today: Day) -> Bool {
  dates.joined is not :blank | :unknown
    and earliest_day <= dates.joined.first() <= today
    and match dates.left {
      :blank => true
      :unknown => dates.joined.first() < new_years_day(today)
      :day(left) => dates.joined.first() < left
      else =>
        earliest_day <= dates.left.first() and dates.joined.first() < dates.left.last() < today
    }
}

fn new_years_day(today: Day) -> Int { When.year(date_of(today).year).first() }

// Whether two spells with full dates share a day.
spec fn overlap(a: Dates, b: Dates) -> Bool {
  a.joined.first() < b.left.first() and b.joined.first() < a.left.first()
}

spec fn are_full(spells: [Dates]) -> Bool { spells.all(dates => not dates.are_rough()) }

fn check_dates(dates: Dates, today: Day) {
  claim succeeds == are_valid(dates, today)
  claim if succeeds { can_be_counted(dates, today) }

  (joined, left) = (dates.joined, dates.left)
  if joined == :blank { fail Mistake.no_joining_date }
  if joined == :unknown { fail Mistake.unknown_joining }
  if joined.first() < earliest_day or (left != :unknown and left.first() < earliest_day) {
    fail Mistake.short_year
  }

  if joined.first() > today { fail Mistake.joins_in_future }
  if left == :unknown {
    if joined.first() >= new_years_day(today) { fail Mistake.unknown_leaving_too_soon }
  } else if left.is_rough() and left.last() >= today {
    fail Mistake.rough_leaving_not_over
  }

  if left.last() <= joined.first() { fail Mistake.leaves_too_soon }
}

pub fn enter(edit members: Roll, name: Str, dates: Dates, today: Day) {
  spec their_key = key_of(tidy(name))
  spec earlier = (old members).dates_under(their_key)
  spec is_valid = not tidy(name).is_empty() and are_valid(dates, today)
  claim if fails { members == old members }

  // Only a mistake is refused, and the same dates are never entered twice.
  claim if succeeds { is_valid and not earlier.has(dates) }
  claim if is_valid and earlier.is_empty() { succeeds }
  claim if is_valid and are_full(earlier) and not dates.are_rough() {
    succeeds == earlier.all(other => not overlap(dates, other))
  }

  // The person has just the dates that were given, along with any that they had.
  claim if succeeds {
    is_permutation(members.dates_under(their_key), earlier + [dates])
  }

  // Nobody else is changed, lost or added.
  claim every key: Text {
    key == their_key or members.people.get(key) == (old members).people.get(key)
  }

  if tidy(name).is_empty() { fail Mistake.no_name }
  check_dates(dates, today)
  members.fit_in(tidy(name), dates, today) catch clash { fail Mistake.overlap(clash) }
}

// Replaces all that's known of a person. If they're given someone else's name, the two become one.
// `seen` is the record that the secretary was shown, which another tab may since have changed.
pub fn correct(edit members: Roll, seen: Person, name: Str, spells: [Dates], today: Day) {
  spec old_key = key_of(seen.name)
  spec new_key = key_of(tidy(name))
  spec merged = if new_key == old_key { [] } else { (old members).dates_under(new_key) }
  spec is_valid = (old members).people.get(old_key) == seen
    and not tidy(name).is_empty()
    and not spells.is_empty()
    and spells.all(dates => are_valid(dates, today))
  claim if fails { members == old members }

  // Only a mistake is refused, or a correction that would replace what the secretary hasn't seen.
  claim if succeeds { is_valid }
  claim if is_valid and are_full(merged) and are_full(spells) {
    succeeds == all_fit(spells, merged)
  }

  // The person has just the dates that were given, along with those of anyone they're merged with.
  claim if succeeds {
    is_permutation(members.dates_under(new_key), merged + spells)
  }

  // They aren't also left under their old name, and nobody else is changed, lost or added.
  claim if succeeds { new_key == old_key or not members.people.has(old_key) }
  claim every key: Text {
    key == old_key or key == new_key or members.people.get(key) == (old members).people.get(key)
  }

  var corrected = members
  erase(edit corrected, seen)
  if spells.is_empty() { fail Mistake.no_joining_date }
  for at, dates in spells {
    spec so_far = corrected.dates_under(new_key)

    invariant at == 0 or not tidy(name).is_empty()
    invariant spells[..at].all(it => are_valid(it, today))
    invariant if are_full(merged) and are_full(spells) { all_fit(spells[..at], merged) }
    invariant is_permutation(so_far, merged + spells[..at])
    invariant every known in so_far { merged.has(known) or spells[..at].has(known) }
    invariant every known in merged { so_far.has(known) }
    invariant every done in spells[..at] { so_far.has(done) }

    prove if are_full(merged) and are_full(spells) { are_full(so_far) and not dates.are_rough() }
    prove if all_fit(spells, merged) { so_far.all(other => not overlap(dates, other)) }
    prove if is_valid { are_valid(dates, today) and not tidy(name).is_empty() }
    enter(edit corrected, name, dates, today)
  }

  members = corrected
}

pub fn erase(edit members: Roll, seen: Person) {
  spec their_key = key_of(seen.name)
  claim succeeds == ((old members).people.get(their_key) == seen)
  claim if fails { members == old members } else { not members.people.has(their_key) }
  claim every key: Text {
    key == their_key or members.people.get(key) == (old members).people.get(key)
  }

  if members.find(seen.name) != seen { fail Mistake.changed_meanwhile }
  members.remove(seen.name)
}

// Whether each of the spells is clear of the others, and of those that are `kept`.
spec fn all_fit(spells: [Dates], kept: [Dates]) -> Bool {
  every at, dates in spells {
    kept.all(other => not overlap(dates, other))
      and every earlier in 0..at { not overlap(dates, spells[earlier]) }
  }
}
