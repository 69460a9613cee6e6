// How the page words its dates and figures.
import locale
import ./rules/cohorts { HalfGone, Outlook }
import ./rules/curve { whole }
import ./rules/days { Day, date_of, days_per_year, year_of }
import ./rules/entry { Mistake }
import ./rules/founders { Census }
import ./rules/person { Person, Spell }
import ./rules/rough/day_ranges { DayRange }
import ./rules/rounding { nearest_percent }
import ./rules/when { When }
import ./rules/written_date { write_when }

pub fn long_date(day: Day) -> Text { locale.date(date_of(day), :long) }

pub fn short_date(day: Day) -> Text { locale.date(date_of(day)) }

// A person's date is shown as roughly as it was given.
pub fn as_given(when: When) -> Text {
  match when {
    :day(day) => short_date(day)
    :month(_, _) => locale.date(date_of(Day(when.first())), :month_and_year)
    else => write_when(when)
  }
}

pub fn when_it_was(range: DayRange, today: Day) -> Text {
  if range.first > today { return "Not so far" }
  if range.is_fixed() { return long_date(Day(range.first)) }
  first = year_of(Day(range.first))
  if range.last > today { return "Not before {first}" }
  last = year_of(Day(range.last))
  if first == last { "In {first}" } else { "Between {first} and {last}" }
}

// 100% and 0% would say that nobody has left, or that everyone has.
pub fn percent(share: Int) -> Text {
  rounded = nearest_percent(share)
  if share < whole and rounded == 100 { return ">{locale.percent(0.99)}" }
  if share > 0 and rounded == 0 { return "<{locale.percent(0.01)}" }
  locale.percent(F64(rounded) / 100.0)
}

pub fn span(length: Int) -> Text {
  if length < 365 { return length.with_noun("day", "days") }
  "{(F64(length) / days_per_year).to_fixed(1)} years"
}

pub const not_known = "Not known"

pub fn outlook(figure: Outlook) -> Text {
  match figure {
    :share(share) => percent(share)
    :all_left(_) => "All left"
    :too_soon(_) => "Too soon"
    :not_known => not_known
  }
}

pub fn half_gone(figure: HalfGone) -> Text {
  match figure {
    :after(days) => span(days)
    :not_yet => "Not yet"
    :not_known => not_known
  }
}

pub fn spell_dates(spell: Spell) -> Text {
  joined = as_given(spell.dates().joined)
  match spell.dates().left {
    :blank => "since {joined}"
    :unknown => "from {joined} to an unknown day"
    left => "from {joined} to {as_given(left)}"
  }
}

// Tells of the dates that come between a person's first joining and last leaving, or are yet to
// come.
pub fn remarks(person: Person, today: Day) -> Text {
  var sentences = List<Text>()
  for i, spell in person.spells {
    day = spell.left else continue
    given = spell.dates().left
    left = if given == :unknown { "on an unknown day" } else { as_given(given) }
    if person.spells.get(i + 1) is some(next) {
      sentences.push("Left {left}, rejoined {as_given(next.dates().joined)}.")
    } else if day > today {
      sentences.push("Will leave {left}.")
    }
  }

  sentences.join(" ")
}

pub fn advice(mistake: Mistake) -> Text {
  match mistake {
    :no_name => "A name is needed."
    :no_joining_date => "A joining date is needed."
    :unknown_joining => "A joining can't be unknown. Give at least its year."
    :not_a_date(text) => not_a_date(text)
    :short_year => "Write the year in full, such as 1987."
    :joins_in_future => "The joining date is in the future."
    :leaves_too_soon => "The leaving date has to be after the joining date."
    :rough_leaving_not_over =>
      "The leaving's year or month isn't over. Give its day, or a month that is."
    :unknown_leaving_too_soon => {
      "A leaving can't be unknown for someone who joined this year. Give its day or its month."
    }
    :overlap(clash) => "{clash.name} is already down as a member {spell_dates(clash.existing)}."
    :changed_meanwhile => "This has been changed in another tab. Cancel, and open it again."
  }
}

pub fn not_a_date(text: Str) -> Text {
  "“{text}” can't be read. Write a day, a month or a year, such as 1987-04-03, May 1987 or 1987."
}

pub fn rejoining(known_name: Str) -> Text {
  "{known_name} is already on the roll, so this will count as rejoining. "
    + "If it's someone else, add an initial or a nickname."
}

pub fn headcount(census: Census, is_in_doubt: Bool) -> Text {
  if not is_in_doubt { return counted_heads(census) }
  if census.members == 0 { "About 0 members" } else { "About {counted_heads(census)}" }
}

fn counted_heads(census: Census) -> Text {
  members = census.members.with_noun("member", "members")
  match (census.members, census.founders) {
    (0, _) => "No members"
    (1, 0) => "1 member, not a founder"
    (1, _) => "1 member, a founder"
    (_, 0) => "{members}, none of them founders"
    (_, 1) => "{members}, 1 of them a founder"
    (all, count) if count == all => "{members}, all of them founders"
    (_, count) => "{members}, {count} of them founders"
  }
}
