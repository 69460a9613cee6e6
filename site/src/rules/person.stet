// One person, and the times that they've belonged to the club.
import json { Json }
import ./days { Day }
import ./rough/counted_days { can_be_counted, counted, counted_alone }
import ./when { Dates }

// An unbroken time as a member. It includes the day of joining, but not the day of leaving.
// If it was given with `rough` dates, then `joined` and `left` are only the days that they count
// as, each of which is within its own year or month.
pub data Spell { joined: Day, left: Day? = none, rough: Dates? = none }
  where if left is some(day) { joined < day } else { true },
    if rough is some(dates) { dates.could_mean(joined, left) } else { true }

pub Spell is Json

// Its dates as they were given, which is all that may be shown or downloaded.
pub fn Spell.dates(self) -> Dates {
  @rough
    else Dates { joined: :day(@joined), left: if @left is some(day) { :day(day) } else { :blank } }
}

pub fn Spell.has_ended_by(self, day: Int) -> Bool { @left is some(left) and left <= day }

pub fn Spell.covers(self, day: Int) -> Bool { @joined <= day and not @has_ended_by(day) }

pub fn Spell.overlaps(self, other: Spell) -> Bool {
  claim result == (@covers(other.joined) or other.covers(@joined))
  claim result or every day: Int { not (@covers(day) and other.covers(day)) }

  not @has_ended_by(other.joined) and not other.has_ended_by(@joined)
}

// How many whole days of this spell had passed when `day` began.
pub fn Spell.days_by(self, day: Day) -> Int { max(0, min(@left else day, day) - Int(@joined)) }

// Someone who rejoins is still one person, with one more spell.
pub type Person { pub readonly name: Text, pub readonly spells: List<Spell> }
  claim @spells.size > 0
  // The spells are in order, and no day is in two of them.
  // allow(slow-guard): one person has only a few spells.
  claim every later in 0..@spells.size {
    every earlier in 0..later { @spells[earlier].has_ended_by(@spells[later].joined) }
  }

pub Person is Json

pub fn Person.new(name: Str, spell: Spell) -> Person { Person { name, spells: [spell] } }

// A spell was refused, because the person was already a member for some of it.
pub data Overlap { name: Text, existing: Spell }

// Adds a spell whose days are settled, and moves no other.
pub fn Person.add(edit self, spell: Spell) {
  claim fails == (old @spells).any(other => other.overlaps(spell))
  claim if fails { self == old self } else { is_permutation(@spells, old @spells + [spell]) }
  claim @name == old @name

  if @spells.first_where(other => other.overlaps(spell)) is some(existing) {
    fail Overlap { name: @name, existing }
  }

  at = @spells.find_where(other => other.joined > spell.joined) else @spells.size
  @spells.insert(at, spell)
}

// Counts all of their dates afresh with the new ones, so that rough ones make room for each other.
pub fn Person.recount_with(edit self, dates: Dates, today: Day) {
  proved require can_be_counted(dates, today)
  claim if fails {
    self == old self
  } else {
    is_permutation(@dates(), (old self).dates() + [dates])
  }

  claim if (old self).dates().has(dates) { fails }
  claim @name == old @name

  existing = @spells.first_where(other => other.dates() == dates)
    else @spells.first_where(other => must_overlap(other.dates(), dates, today))
  if existing is some(clash) { fail Overlap { name: @name, existing: clash } }

  @spells = counted(@dates() + [dates], today) else {
    // No one spell need be to blame, since several may leave no room between them.
    alone = counted_alone(dates, today)
    fail Overlap {
      name: @name,
      existing: @spells.first_where(it => it.overlaps(alone)) else @spells[0],
    }
  }
}

fn must_overlap(a: Dates, b: Dates, today: Day) -> Bool {
  (first, second) = (a.leeway(today), b.leeway(today))
  not first.may_precede(second) and not second.may_precede(first)
}

pub fn Person.dates(self) -> List<Dates> { @spells.map(spell => spell.dates()) }

pub fn Person.has_rough_dates(self) -> Bool { @spells.any(spell => spell.dates().are_rough()) }

pub fn Person.has_unknown_leaving(self) -> Bool {
  @spells.any(spell => spell.dates().left == :unknown)
}

// The day that a rough joining counts as depends on today. Dates that once fitted always will,
// unless the clock is put back, and then they keep the days that they had.
pub fn Person.as_of(self, today: Day) -> Person {
  claim result.name == @name and is_permutation(result.dates(), @dates())
  claim @has_rough_dates() or result == self

  if not @has_rough_dates() { return self }
  Person { name: @name, spells: counted(@dates(), today) else return self }
}

pub fn Person.is_member_on(self, day: Int) -> Bool { @spells.any(spell => spell.covers(day)) }

pub fn Person.first_joined(self) -> Day {
  claim @is_member_on(result)
  claim every day: Int { day >= result or not @is_member_on(day) }

  @spells[0].joined
}

// The day on which they last left, if they had been a member and were no longer one on `day`.
pub fn Person.away_since(self, day: Day) -> Day? {
  claim (result is none) == (@is_member_on(day) or day < @first_joined())
  claim if result is some(left) {
    left <= day
      and @is_member_on(left - 1)
      and every since in left..=day { not @is_member_on(since) }
  }

  latest = try @spells.last_where(spell => spell.joined <= day)
  if latest.has_ended_by(day) { latest.left } else { none }
}
