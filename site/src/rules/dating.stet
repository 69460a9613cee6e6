// When each marked day could really have been, taking the founders to have joined before anyone
// else.
import ./days { Day }
import ./doubt { Evidence }
import ./when { far_off, long_ago }

// The day is no sooner than `first` and no later than `last`. If `last` is after today, then it
// may not have come, and if `first` is too, it hasn't.
pub data Dating { first: Int, last: Int }

pub fn Dating.is_fixed(self) -> Bool { @first == @last }

pub fn founding_dating(people: [Evidence], today: Day) -> Dating {
  var first: Int = today, last: Int = today
  for person in people {
    for spell in person.spells {
      if person.is_founder { first = min(first, spell.first_joining) }
      last = min(last, if person.is_founder { spell.last_joining } else { spell.last_joining - 1 })
    }
  }

  Dating { first, last }
}

pub fn minority_dating(people: [Evidence], today: Day) -> Dating {
  // Nobody else is a member until every founder has joined.
  var start = long_ago
  for person in people {
    if person.is_founder { start = max(start, person.first_joining() + 1) }
  }

  first = first_possible_minority(people, start, today)
  Dating { first, last: first_sure_minority(people, start, first, today) }
}

fn first_possible_minority(people: [Evidence], start: Int, today: Day) -> Int {
  var day = start
  while day <= today {
    founders =
      people.count(it => it.is_founder and (day < it.first_leaving() or it.is_sure_on(day)))
    if people.count(it => not it.is_founder and it.is_possible_on(day)) > founders { return day }
    day = next_change(people, day)
  }

  far_off
}

fn first_sure_minority(people: [Evidence], start: Int, from: Int, today: Day) -> Int {
  // A tie that has lasted since `start` leaves no earlier day to have come and gone on.
  var day = from, tied_since = if from == start { long_ago } else { from }
  while day <= today {
    founders = people.count(it => it.is_founder and it.is_possible_on(day))
    others = people.count(it => not it.is_founder and it.is_sure_on(day))
    if others > founders { return day }

    // Someone who came and went within a year isn't sure to be there on any one day. But if the
    // rest were level on each day that it could have been, they tipped the balance.
    if others == founders
        and people.any(it => not it.is_founder and it.came_between(tied_since, day)) {
      return day
    }

    day = next_change(people, day)
    if others < founders { tied_since = day }
  }

  far_off
}

// Returns the first day after `day` on which anyone's membership may become possible or sure, or
// cease to be.
fn next_change(people: [Evidence], day: Int) -> Int {
  var next = far_off
  for person in people {
    for spell in person.spells {
      if day < spell.first_joining < next { next = spell.first_joining }
      if day < spell.last_joining < next { next = spell.last_joining }
      if day < spell.first_leaving < next { next = spell.first_leaving }
      if day < spell.last_leaving < next { next = spell.last_leaving }
    }
  }

  next
}

// No rough leaving is still to come, so it's never in doubt whether a founder is here today.
pub fn last_founder_dating(people: [Evidence], today: Day) -> Dating {
  leavings = founders_leavings(people, today)
  Dating {
    first: leavings.map(leaving => leaving.first).max() else far_off,
    last: leavings.map(leaving => leaving.last).max() else far_off,
  }
}

// Whether the records settle which of the founders left last.
pub fn is_last_founder_known(people: [Evidence], today: Day) -> Bool {
  first = last_founder_dating(people, today).first
  rivals = founders_leavings(people, today).filter(leaving => leaving.last >= first)
  rivals.size == 1 or rivals.all(leaving => leaving.is_fixed())
}

// When each founder who has joined last left, or will.
fn founders_leavings(people: [Evidence], today: Day) -> List<Dating> {
  people.filter(person => person.is_founder).filter_map(person => {
    begun = person.spells.filter(spell => spell.first_joining <= today)
    Dating {
      first: try begun.map(spell => spell.first_leaving).max(),
      last: try begun.map(spell => spell.last_leaving).max(),
    }
  })
}
