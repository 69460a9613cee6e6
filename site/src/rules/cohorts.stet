// Each layer's staying curve, as it's known today.
import ./curve { Curve, curve_of }
import ./days { Day }
import ./history { History, Intake }
import ./stays { people_of, stays_of }

// `began` is the day that the first of them joined.
pub data Cohort { intake: Intake, began: Day, curve: Curve }

// Returns the curve of one intake, or with no intake, of everyone.
pub fn staying_curve(history: History, intake: Intake?) -> Curve? {
  spec people = people_of(history, intake)
  claim (result is none) == people.is_empty()

  // Each person counts once, and is a departure just if they aren't a member today.
  claim if result is some(found) {
    found.stays.size == people.size and every i in 0..people.size {
      found.stays[i].has_left == not people[i].is_member_on(history.today)
    }
  }

  curve_of(stays_of(people_of(history, intake), history.today))
}

// Returns the layers from the oldest up.
pub fn cohorts_of(history: History) -> List<Cohort> {
  var cohorts = List<Cohort>(), seen = Set<Intake>()
  for person in history.people {
    intake = history.intake_of(person)
    if seen.add(intake) and staying_curve(history, intake) is some(found) {
      cohorts.push(Cohort { intake, began: person.first_joined(), curve: found })
    }
  }

  cohorts
}
