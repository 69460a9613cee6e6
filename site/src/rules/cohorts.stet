// Each layer's staying curve, as it's known today.
import ./curve { Curve, Share, curve_of }
import ./days { Day, year_of }
import ./history { Grouping, History, Intake }
import ./rounding { share_to_show }
import ./stays { people_of, stay_of, stays_of }

// How long a group stayed. Those with an unknown leaving are `left_out` of its curve, though they
// count among those who `joined`, and who are `here`. If they all are, there's no curve.
pub data Staying { joined: Size, here: Size, left_out: Size, curve: Curve? }

// `began` is the day that the first of them joined.
pub data Cohort { intake: Intake, began: Day, staying: Staying }

// It follows its first joiner, so a year becomes its decade, and a decade its earliest year.
pub fn Cohort.regrouped(self, grouping: Grouping) -> Intake {
  if @intake == :founders { :founders } else { grouping.intake_on(@began) }
}

// Returns the figures of one intake, or with no intake, of everyone.
pub fn staying_of(history: History, intake: Intake?) -> Staying {
  spec everyone = people_of(history, intake)
  claim result.joined == everyone.size
  claim result.here == everyone.count(person => person.is_member_on(history.today))
  claim result.left_out == everyone.count(person => person.has_unknown_leaving())

  // No guess at an unknown leaving enters the curve.
  spec dated = everyone.filter(person => not person.has_unknown_leaving())
  claim (result.curve is none) == dated.is_empty()

  // Each of the others counts once, and is a departure just if they aren't a member today.
  claim if result.curve is some(found) {
    found.stays.size == dated.size and every i in 0..dated.size {
      found.stays[i].has_left == not dated[i].is_member_on(history.today)
        and found.stays[i].days == stay_of(dated[i], history.today).days
    }
  }

  // So a group with nobody left out has a figure for "half gone" as soon as half have left.
  claim if result.left_out == 0 { result.half_gone() != :not_known or result.joined == 0 }

  people = people_of(history, intake)
  known = people.filter(person => not person.has_unknown_leaving())
  Staying {
    joined: people.size,
    here: people.count(person => person.is_member_on(history.today)),
    left_out: people.size - known.size,
    curve: curve_of(stays_of(known, history.today)),
  }
}

// The share of a group that stays over some length, or else why its curve doesn't reach so far.
pub type Outlook = share(Share) | all_left(longest: Size) | too_soon(longest: Size) | not_known

pub fn Staying.outlook(self, days: Int) -> Outlook {
  curve = @curve else return :not_known
  if share_to_show(curve, days) is some(share) { return :share(share) }

  // Someone who's left out may have stayed longer than the curve goes.
  if @left_out > 0 { return :not_known }
  if @here == 0 { :all_left(curve.length) } else { :too_soon(curve.length) }
}

pub type HalfGone = not_yet | not_known | after(days: Size)

pub fn Staying.half_gone(self) -> HalfGone {
  // No group is called half gone while more than half of its people are still here.
  claim (result == :not_yet) == (2 * @here > @joined)

  // Any other has its curve's figure, if there is one.
  claim if result is :after(days) { @curve?.halved_after() == days }
  claim if result == :not_known { @curve?.halved_after() is none }

  if 2 * @here > @joined { return :not_yet }
  :after(@curve?.halved_after() else return :not_known)
}

// Returns the layers from the oldest up.
pub fn cohorts_of(history: History, grouping: Grouping = :by_year) -> List<Cohort> {
  // Everyone who has joined has a layer, and no layer comes twice.
  claim every person in history.people {
    person.first_joined() > history.today
      or result.any(cohort => cohort.intake == history.intake_of(person, grouping: grouping))
  }

  claim every later in 0..result.size {
    every earlier in 0..later {
      result[earlier].intake != result[later].intake and result[earlier].began < result[later].began
    }
  }

  // Nobody is counted in two of them, and the founders come before any other.
  claim every person in history.people {
    every later in 0..result.size {
      every earlier in 0..later {
        not (history.is_in(person, result[earlier].intake)
          and history.is_in(person, result[later].intake))
      }
    }
  }

  claim every i in 1..result.size { result[i].intake != :founders }

  // The others are all years, or all decades, as was asked.
  claim every cohort in result {
    cohort.intake == :founders or (cohort.intake is :decade(_)) == (grouping == :by_decade)
  }

  // None is empty.
  claim every cohort in result { cohort.began <= history.today and cohort.staying.joined > 0 }

  // Each has its own intake's figures, and begins when the first of them joined.
  claim every cohort in result { staying_of(history, cohort.intake) == cohort.staying }
  claim every cohort in result { begins_on(history, cohort.intake, cohort.began) }

  var cohorts = List<Cohort>(), seen = Set<Intake>()
  for at, person in history.people {
    invariant every known in seen {
      history.people[..at].any(it => history.intake_of(it, grouping: grouping) == known)
    }

    invariant every cohort in cohorts {
      seen.has(cohort.intake)
        and history.people[..at].any(
          it => history.intake_of(it, grouping: grouping) == cohort.intake
            and it.first_joined() == cohort.began
        )
    }

    intake = history.intake_of(person, grouping: grouping)
    if seen.add(intake) and person.first_joined() <= history.today {
      began = person.first_joined()
      cohorts.push(Cohort { intake, began, staying: staying_of(history, intake) })
    }
  }

  cohorts
}

// Switching keeps a compared layer with its own people: all of a year's are in the decade that it
// becomes, and none of a decade's joined before the year that it becomes. Either has a layer.
pub proof fn switching_follows(history: History, cohort: Cohort, grouping: Grouping) {
  require begins_on(history, cohort.intake, cohort.began) and cohort.began <= history.today

  spec next = cohort.regrouped(grouping)
  claim if cohorts_of(history, grouping: grouping) returns layers {
    layers.any(it => it.intake == next)
  }

  claim every person in history.people {
    if history.is_in(person, cohort.intake) {
      match next {
        :year(year) => year <= year_of(person.first_joined())
        else => history.is_in(person, next)
      }
    }
  }

  claim history.people.any(it => history.is_in(it, cohort.intake) and history.is_in(it, next))
}

spec fn begins_on(history: History, intake: Intake, day: Day) -> Bool {
  history.people.any(person => history.is_in(person, intake) and person.first_joined() == day)
    and history.people.all(
      person => not history.is_in(person, intake) or day <= person.first_joined()
    )
}
