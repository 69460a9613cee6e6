// The days that the page marks, and what it says of each.
import locale
import ./rules/days { Day }
import ./rules/founders { census_on, last_founder_day, minority_day }
import ./rules/history { History }
import ./rules/stays { people_of }

pub table Occasion | title: Str {
  founding         | "The first layer is laid"
  minority         | "Founders become a minority"
  last_founder     | "The last founder leaves"
  today            | "Today"
}

// `day` is none if it hasn't happened.
pub data Milestone { key occasion: Occasion, day: Day?, story: Text }

pub fn milestones_of(history: History) -> List<Milestone> {
  [founding(history), minority(history), last_founder(history), today(history)]
}

fn founding(history: History) -> Milestone {
  count = people_of(history, :founders).size
  story = "{count.with_noun("founder begins", "founders begin")} the club."
  Milestone { occasion: :founding, day: history.first_day(), story }
}

fn minority(history: History) -> Milestone {
  day = minority_day(history)
  census = census_on(history, day else history.today)
  others = (census.members - census.founders).with_noun("later arrival", "later arrivals")
  story = "{census.founders.with_noun("founder", "founders")} to {others}."
  Milestone { occasion: :minority, day, story }
}

fn last_founder(history: History) -> Milestone {
  day = last_founder_day(history)
  story = if day is some(left) {
    "Farewell to {founders_on(history, left - 1)}."
  } else {
    "Still here: {founders_on(history, history.today)}."
  }

  Milestone { occasion: :last_founder, day, story }
}

fn founders_on(history: History, day: Int) -> Text {
  names = people_of(history, :founders).filter(it => it.is_member_on(day)).map(it => it.name)
  if 1 <= names.size <= 3 { locale.list(names) } else { "{names.size} founders" }
}

fn today(history: History) -> Milestone {
  (here, ever) = (census_on(history, history.today).members, people_of(history, none).size)
  story = "{here.with_commas()} still here, of {ever.with_commas()} who ever joined."
  Milestone { occasion: :today, day: history.today, story }
}
