// When each marked day could really have been, taking the founders to have joined before anyone
// else.
import ../days { Day }
import ../when { Leeway, far_off, long_ago }
import ./evidence { Evidence }
import ./real_lives { Life, end_of, membership_is_bounded }

part day_range_proofs

// The day is no sooner than `first` and no later than `last`. If `last` is after today, then it
// may not have come, and if `first` is too, it hasn't.
pub data DayRange { first: Int, last: Int }

pub fn DayRange.is_fixed(self) -> Bool { @first == @last }

pub fn founding_range(people: [Evidence], today: Day) -> DayRange {
  claim every person in people {
    not person.is_founder or person.spells.all(spell => result.first <= spell.first_joining)
  }

  claim result.last == today
    or people.any(
      it => it.spells.any(spell => spell.last_joining - Int(not it.is_founder) == result.last)
    )

  var first: Int = today, last: Int = today
  for person in people {
    for spell in person.spells {
      if person.is_founder { first = min(first, spell.first_joining) }
      last = min(last, if person.is_founder { spell.last_joining } else { spell.last_joining - 1 })
    }
  }

  DayRange { first, last }
}

pub fn minority_range(people: [Evidence], today: Day) -> DayRange {
  start = first_day_for_others(people)
  first = first_possible_minority(people, start, today)
  DayRange { first, last: first_sure_minority(people, start, first, today) }
}

// Nobody else is a member until every founder has joined.
fn first_day_for_others(people: [Evidence]) -> Int {
  people.filter(it => it.is_founder).map(it => it.first_joining() + 1).max() else long_ago
}

// By how many the others could outnumber the founders, all of whom have joined by then.
fn greatest_lead(people: [Evidence], day: Int) -> Int {
  Int(people.count(it => not it.is_founder and it.is_possible_on(day)))
    - people.count(it => it.is_founder and (day < it.first_leaving() or it.is_sure_on(day)))
}

fn least_lead(people: [Evidence], day: Int) -> Int {
  Int(people.count(it => not it.is_founder and it.is_sure_on(day)))
    - people.count(it => it.is_founder and it.is_possible_on(day))
}

fn first_possible_minority(people: [Evidence], start: Int, today: Day) -> Int {
  claim every earlier in start..min(result, today + 1) { greatest_lead(people, earlier) <= 0 }

  var day = start
  while day <= today {
    if greatest_lead(people, day) > 0 { return day }
    day = next_change(people, day)
  }

  far_off
}

fn first_sure_minority(people: [Evidence], start: Int, from: Int, today: Day) -> Int {
  claim result > today
    or least_lead(people, result) > 0
    or people.any(
      it => not it.is_founder and it.spells.any(spell => tips(spell, people, start, result))
    )

  // A tie that has lasted since `start` leaves no earlier day to have come and gone on.
  var day = from, tied_since = if from == start { long_ago } else { from }
  while day <= today {
    invariant every level in max(tied_since, start)..day { least_lead(people, level) >= 0 }

    lead = least_lead(people, day)
    if lead > 0 { return day }

    // Someone who came and went within a year isn't sure to be there on any one day. But if the
    // rest were level on each day that it could have been, they tipped the balance.
    if lead == 0 and people.any(it => not it.is_founder and it.came_between(tied_since, day)) {
      return day
    }

    day = next_change(people, day)
    if lead < 0 { tied_since = day }
  }

  far_off
}

spec fn tips(spell: Leeway, people: [Evidence], start: Int, day: Int) -> Bool {
  spell.first_leaving <= spell.last_joining <= day
    and every level in max(spell.first_leaving - 1, start)..=day { least_lead(people, level) >= 0 }
}

// Returns the first day after `day` on which anyone's membership may become possible or sure, or
// cease to be.
fn next_change(people: [Evidence], day: Int) -> Int {
  claim every person in people {
    every between in day..result {
      person.is_sure_on(between) == person.is_sure_on(day)
        and person.is_possible_on(between) == person.is_possible_on(day)
        and (between < person.first_leaving()) == (day < person.first_leaving())
    }
  }

  var next = far_off
  for person in people {
    for spell in person.spells {
      if day < spell.first_joining < next { next = spell.first_joining }
      if day < spell.last_joining < next { next = spell.last_joining }
      if day < spell.first_leaving < next { next = spell.first_leaving }
      if day < spell.last_leaving < next { next = spell.last_leaving }
    }
  }

  next
}

// No rough leaving is still to come, so it's never in doubt whether a founder is here today.
pub fn last_founder_range(people: [Evidence], today: Day) -> DayRange {
  claim people.any(
    it => it.is_founder and it.spells.any(spell => spell.first_leaving == result.first)
  ) or people.all(it => not it.is_founder or it.spells.all(spell => spell.first_joining > today))
  claim every person in people {
    every spell in person.spells {
      if person.is_founder and spell.first_joining <= today { spell.last_leaving <= result.last }
    }
  }

  spells = people.flat_map(person => founder_spells(person, today))
  DayRange {
    first: spells.map(spell => spell.first_leaving).max() else far_off,
    last: spells.map(spell => spell.last_leaving).max() else far_off,
  }
}

fn founder_spells(person: Evidence, today: Day) -> List<Leeway> {
  person.spells.filter(spell => person.is_founder and spell.first_joining <= today)
}

// Whether the records settle who left last: only one could have, or all who could did on that day.
pub fn is_last_founder_known(people: [Evidence], today: Day) -> Bool {
  first = last_founder_range(people, today).first
  rivals = people
    .map(person => founder_spells(person, today).filter(spell => spell.last_leaving >= first))
    .filter(spells => not spells.is_empty())
  rivals.size == 1
    or rivals.all(spells => spells.all(spell => spell.first_leaving == spell.last_leaving))
}
