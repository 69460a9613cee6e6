// Each layer's staying curve, as it's known today.
import ./curve { Curve, curve_of }
import ./days { Day }
import ./history { Grouping, History, Intake }
import ./stays { people_of, stay_of, stays_of }

// How long a group stayed. Those with an unknown leaving are `left_out` of its curve, though they
// count among those who `joined`, and who are `here`. If they all are, there's no curve.
pub data Staying { joined: Size, here: Size, left_out: Size, curve: Curve? }

// `began` is the day that the first of them joined.
pub data Cohort { intake: Intake, began: Day, staying: Staying }

// It follows its first joiner, so a year becomes its decade, and a decade its earliest year.
pub fn Cohort.regrouped(self, grouping: Grouping) -> Intake {
  if @intake == :founders { :founders } else { grouping.intake_on(@began) }
}

// Returns the figures of one intake, or with no intake, of everyone.
pub fn staying_of(history: History, intake: Intake?) -> Staying {
  spec everyone = people_of(history, intake)
  claim result.joined == everyone.size
  claim result.here == everyone.count(person => person.is_member_on(history.today))
  claim result.left_out == everyone.count(person => person.has_unknown_leaving())

  // No guess at an unknown leaving enters the curve.
  spec dated = everyone.filter(person => not person.has_unknown_leaving())
  claim (result.curve is none) == dated.is_empty()

  // Each of the others counts once, and is a departure just if they aren't a member today.
  claim if result.curve is some(found) {
    found.stays.size == dated.size and every i in 0..dated.size {
      found.stays[i].has_left == not dated[i].is_member_on(history.today)
        and found.stays[i].days == stay_of(dated[i], history.today).days
    }
  }

  // So a group with nobody left out has a figure for "half gone" as soon as half have left.
  claim if result.left_out == 0 { result.half_gone() != :not_known or result.joined == 0 }

  people = people_of(history, intake)
  known = people.filter(person => not person.has_unknown_leaving())
  Staying {
    joined: people.size,
    here: people.count(person => person.is_member_on(history.today)),
    left_out: people.size - known.size,
    curve: curve_of(stays_of(known, history.today)),
  }
}

pub type HalfGone = not_yet | not_known | after(days: Size)

pub fn Staying.half_gone(self) -> HalfGone {
  // No group is called half gone while more than half of its people are still here.
  claim (result == :not_yet) == (2 * @here > @joined)

  // Any other has its curve's figure, if there is one.
  claim if result is :after(days) { @curve?.halved_after() == days }
  claim if result == :not_known { @curve?.halved_after() is none }

  if 2 * @here > @joined { return :not_yet }
  :after(@curve?.halved_after() else return :not_known)
}

// Returns the layers from the oldest up.
pub fn cohorts_of(history: History, grouping: Grouping = :by_year) -> List<Cohort> {
  // Everyone who has joined has a layer, and no layer comes twice.
  claim every person in history.people {
    person.first_joined() > history.today
      or result.any(cohort => cohort.intake == history.intake_of(person, grouping: grouping))
  }

  claim every later in 0..result.size {
    every earlier in 0..later {
      result[earlier].intake != result[later].intake and result[earlier].began < result[later].began
    }
  }

  // Each has its own intake's figures, and begins when the first of them joined.
  claim every cohort in result { staying_of(history, cohort.intake) == cohort.staying }
  claim every cohort in result { begins_on(history, cohort.intake, cohort.began) }

  var cohorts = List<Cohort>(), seen = Set<Intake>()
  for at, person in history.people {
    invariant every known in seen {
      history.people[..at].any(it => history.intake_of(it, grouping: grouping) == known)
    }

    invariant every cohort in cohorts {
      seen.has(cohort.intake)
        and history.people[..at].any(
          it => history.intake_of(it, grouping: grouping) == cohort.intake
            and it.first_joined() == cohort.began
        )
    }

    intake = history.intake_of(person, grouping: grouping)
    if seen.add(intake) and person.first_joined() <= history.today {
      began = person.first_joined()
      cohorts.push(Cohort { intake, began, staying: staying_of(history, intake) })
    }
  }

  cohorts
}

spec fn begins_on(history: History, intake: Intake, day: Day) -> Bool {
  history.people.any(person => history.is_in(person, intake) and person.first_joined() == day)
    and history.people.all(
      person => not history.is_in(person, intake) or day <= person.first_joined()
    )
}
