// The days that the page marks, and what it says of each.
import locale
import ./rules/days { Day }
import ./rules/founders { census_on, last_founder_day, minority_day }
import ./rules/history { History }
import ./rules/rough/day_ranges {
  DayRange, founding_range, is_last_founder_known, last_founder_range, minority_range,
}
import ./rules/rough/evidence { Evidence, is_in_doubt }
import ./rules/stays { people_of }

pub table Occasion | title: Str {
  founding         | "The first layer is laid"
  minority         | "Founders become a minority"
  last_founder     | "The last founder leaves"
  today            | "Today"
}

// `day` is the counted day, which is only for the timeline, and is none if by that count it hasn't
// happened. What's said of when it was comes from `range`.
pub data Milestone { key occasion: Occasion, day: Day?, range: DayRange, story: Text }

pub fn milestones_of(history: History, evidence: [Evidence]) -> List<Milestone> {
  [
    founding(history, evidence),
    minority(history, evidence),
    last_founder(history, evidence),
    today(history),
  ]
}

fn founding(history: History, evidence: [Evidence]) -> Milestone {
  count = people_of(history, :founders).size
  story = "{count.with_noun("founder begins", "founders begin")} the club."
  range = founding_range(evidence, history.today)
  Milestone { occasion: :founding, day: history.first_day(), range, story }
}

fn minority(history: History, evidence: [Evidence]) -> Milestone {
  (day, range) = (minority_day(history), minority_range(evidence, history.today))
  story = if range.first <= history.today < range.last {
    "The records don't settle whether it has happened."
  } else if not range.is_fixed() {
    "The records don't give the day."
  } else if is_in_doubt(evidence, day else history.today) {
    "The records don't give that day's numbers."
  } else {
    census = census_on(history, day else history.today)
    others = (census.members - census.founders).with_noun("later arrival", "later arrivals")
    "{census.founders.with_noun("founder", "founders")} to {others}."
  }

  Milestone { occasion: :minority, day, range, story }
}

fn last_founder(history: History, evidence: [Evidence]) -> Milestone {
  day = last_founder_day(history)
  story = match day {
    none => "Still here: {founders_on(history, history.today)}."
    some(left) if is_last_founder_known(evidence, history.today) => {
      "Farewell to {founders_on(history, left - 1)}."
    }
    some(_) => "The records don't say who it was."
  }

  range = last_founder_range(evidence, history.today)
  Milestone { occasion: :last_founder, day, range, story }
}

fn founders_on(history: History, day: Int) -> Text {
  names = people_of(history, :founders).filter(it => it.is_member_on(day)).map(it => it.name)
  if 1 <= names.size <= 3 { locale.list(names) } else { "{names.size} founders" }
}

fn today(history: History) -> Milestone {
  (here, ever) = (census_on(history, history.today).members, people_of(history, none).size)
  story = "{here.with_commas()} still here, of {ever.with_commas()} who ever joined."
  range = DayRange { first: history.today, last: history.today }
  Milestone { occasion: :today, day: history.today, range, story }
}
