// How long each person has stayed, which is what the staying curves are made from.
import ./days { Day }
import ./history { History, Intake }
import ./person { Person }

// Unless `has_left`, the story is unfinished, and `days` is only how long it has been so far.
pub data Stay { days: Size, has_left: Bool }

// Someone who rejoined has one stay, which adds up their spells and leaves out the gaps.
pub fn stay_of(person: Person, today: Day) -> Stay {
  claim result.has_left == (person.first_joined() <= today and not person.is_member_on(today))
  claim result.days == days_as_member(person, today)

  proof spells_add_up(person, today)
  Stay {
    days: person.spells.sum(spell => spell.days_by(today)),
    has_left: person.away_since(today) is not none,
  }
}

// Counts the days before `day` on which they were a member, one by one.
spec fn days_as_member(person: Person, day: Day) -> Int {
  decreases max(day - person.spells[0].joined, 0)

  if day <= person.spells[0].joined { return 0 }
  days_as_member(person, day - 1) + Int(person.is_member_on(day - 1))
}

// The spells don't overlap, so each day lengthens at most one of them.
proof fn spells_add_up(person: Person, day: Day) {
  claim person.spells.sum(spell => spell.days_by(day)) == days_as_member(person, day)
  decreases max(day - person.spells[0].joined, 0)

  if day > person.spells[0].joined { spells_add_up(person, day - 1) }
}

// Returns those of an intake who have joined by today, or with no intake, all who have.
pub fn people_of(history: History, intake: Intake?) -> List<Person> {
  claim every person: Person {
    spec belongs = if intake is some(wanted) { history.is_in(person, wanted) } else { true }
    result.count_of(person)
      == if belongs and person.first_joined() <= history.today {
        history.people.count_of(person)
      } else {
        0
      }
  }

  history.people.filter(person => {
    person.first_joined() <= history.today
      and if intake is some(wanted) { history.is_in(person, wanted) } else { true }
  })
}

pub fn stays_of(people: [Person], today: Day) -> List<Stay> {
  claim result.size == people.size

  // A current member never counts as a departure, even one who left once or has given notice.
  claim every i in 0..people.size { not (people[i].is_member_on(today) and result[i].has_left) }

  people.map(person => stay_of(person, today))
}
