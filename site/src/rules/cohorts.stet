// Each layer's staying curve, as it's known today.
import ./curve { Curve, curve_of }
import ./days { Day }
import ./history { History, Intake }
import ./stays { people_of, stay_of, stays_of }

// `began` is the day that the first of them joined.
pub data Cohort { intake: Intake, began: Day, curve: Curve }

// Returns the curve of one intake, or with no intake, of everyone.
pub fn staying_curve(history: History, intake: Intake?) -> Curve? {
  spec people = people_of(history, intake)
  claim (result is none) == people.is_empty()

  // Each person counts once, and is a departure just if they aren't a member today.
  claim if result is some(found) {
    found.stays.size == people.size and every i in 0..people.size {
      found.stays[i].has_left == not people[i].is_member_on(history.today)
        and found.stays[i].days == stay_of(people[i], history.today).days
    }
  }

  curve_of(stays_of(people_of(history, intake), history.today))
}

// Returns the layers from the oldest up.
pub fn cohorts_of(history: History) -> List<Cohort> {
  // Everyone who has joined has a layer, and no layer comes twice.
  claim every person in history.people {
    person.first_joined() > history.today
      or result.any(cohort => cohort.intake == history.intake_of(person))
  }

  claim every later in 0..result.size {
    every earlier in 0..later {
      result[earlier].intake != result[later].intake and result[earlier].began < result[later].began
    }
  }

  // Each has its own intake's curve, and begins when the first of them joined.
  claim every cohort in result { staying_curve(history, cohort.intake) == cohort.curve }
  claim every cohort in result { begins_on(history, cohort.intake, cohort.began) }

  var cohorts = List<Cohort>(), seen = Set<Intake>()
  for at, person in history.people {
    invariant every known in seen {
      history.people[..at].any(it => history.intake_of(it) == known)
    }

    invariant every done in history.people[..at] {
      done.first_joined() > history.today or cohorts.any(it => it.intake == history.intake_of(done))
    }

    invariant every cohort in cohorts {
      seen.has(cohort.intake)
        and history.people[..at].any(
          it => history.intake_of(it) == cohort.intake and it.first_joined() == cohort.began
        )
    }

    intake = history.intake_of(person)
    if seen.add(intake) and staying_curve(history, intake) is some(found) {
      cohorts.push(Cohort { intake, began: person.first_joined(), curve: found })
    }
  }

  cohorts
}

spec fn begins_on(history: History, intake: Intake, day: Day) -> Bool {
  history.people.any(person => history.intake_of(person) == intake and person.first_joined() == day)
    and history.people.all(
      person => history.intake_of(person) != intake or day <= person.first_joined()
    )
}
