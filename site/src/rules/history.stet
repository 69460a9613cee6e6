// The people of a club, and the layer that each belongs to.
import ./days { Day, year_of }
import ./person { Person }
import ./roll { Roll, in_order_of_joining }

// A decade is known by its first year.
pub type Decade = Int where it % 10 == 0

// The founders are a layer of their own, under any others who joined in the same year or decade.
pub type Intake = founders | year(Int) | decade(Decade)

// The island is always laid by year, but its staying curves can be compared by either.
pub table Grouping | label: Str  | noun: Str {
  by_year          | "By year"   | "layer"
  by_decade        | "By decade" | "decade"
}

pub fn Intake.label(self) -> Text {
  match self {
    :founders => "Founders"
    :year(year) => "{year}"
    :decade(first) => "{first}s"
  }
}

// The other rules know a person by their place in `people`.
pub type History {
  pub readonly people: List<Person>,
  pub readonly founders_by: Day,
  pub readonly today: Day,
}
  // They're in order of first joining, which is what stacks the layers from the oldest up.
  claim every later in 0..@people.size {
    every earlier in 0..later {
      @people[earlier].first_joined() <= @people[later].first_joined()
    }
  }

// The founders are those who joined on the first day, or by `founders_by` if that's later.
pub fn History.new(roll: Roll, founders_by: Day?, today: Day) -> History {
  claim is_permutation(result.people, roll.people.values().map(person => person.as_of(today)))
  claim result.today == today
  claim every person in result.people {
    result.is_founder(person)
      == (result.people.all(other => person.first_joined() <= other.first_joined())
        or (founders_by is some(chosen) and person.first_joined() <= chosen))
  }

  people = in_order_of_joining(roll.people.values().map(person => person.as_of(today)))
  first_day = people.first()?.first_joined() else today
  History { people, founders_by: max(first_day, founders_by else first_day), today }
}

pub fn History.first_day(self) -> Day {
  claim result <= @today and every person in @people { result <= person.first_joined() }
  claim result == @today or @people.any(person => person.first_joined() == result)

  min(@people.first()?.first_joined() else @today, @today)
}

pub fn History.is_founder(self, person: Person) -> Bool { person.first_joined() <= @founders_by }

// Only a first joining counts, so someone who rejoins goes back to their old layer.
pub fn History.intake_of(self, person: Person, grouping: Grouping = :by_year) -> Intake {
  if @is_founder(person) { :founders } else { grouping.intake_on(person.first_joined()) }
}

pub fn History.is_in(self, person: Person, intake: Intake) -> Bool {
  // A decade takes in all who first joined in its ten years, but a founder is only ever a founder.
  spec joined = year_of(person.first_joined())
  claim result == match intake {
    :founders => @is_founder(person)
    :year(year) => not @is_founder(person) and joined == year
    :decade(first) => not @is_founder(person) and first <= joined <= first + 9
  }

  @intake_of(person, grouping: if intake is :decade(_) { :by_decade } else { :by_year }) == intake
}

// Returns the intake of anyone but a founder who first joined on `day`.
pub fn Grouping.intake_on(self, day: Day) -> Intake {
  year = year_of(day)
  match self {
    :by_year => :year(year)
    :by_decade => :decade(year.floor_div(10) * 10)
  }
}
