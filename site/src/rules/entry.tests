import ./helpers { Truth, dates_of, one_life }
import ./person { Spell }
import ./written_date { write_when }

// These tests have a today of their own, in the middle of a year.
const june_first = day_of(2020, 6, 1)

fn enter_alone(name: Str, dates: Dates) {
  var members = Roll()
  enter(edit members, name, dates, june_first)
}

test "each typed date is read from its own field" (joined: When, left: When) {
  typed = TypedDates { joined: write_when(joined), left: write_when(left) }
  expect typed.read(:day_first) == Dates { joined, left }
}

test "each mistake is named" {
  expect enter_alone(" \u{a0}", dates_of("2000-01-01")) fails :no_name
  expect enter_alone("Ann", dates_of("", "2000-01-01")) fails :no_joining_date
  expect enter_alone("Ann", dates_of("0087-01-01")) fails :short_year
  expect enter_alone("Ann", dates_of("1980-01-01", "0087-01-01")) fails :short_year
  expect enter_alone("Ann", dates_of("2020-06-02")) fails :joins_in_future
  expect enter_alone("Ann", dates_of("2000-01-01", "2000-01-01")) fails :leaves_too_soon
  enter_alone("Ann", dates_of("2020-06-01", "2020-06-02"))
}

test "each mistake in a rough date is named" {
  expect TypedDates { joined: "2004-05" }.read(:day_first) fails :not_a_date("2004-05")
  expect enter_alone("Al", dates_of("?", "1990")) fails :unknown_joining
  expect enter_alone("Al", dates_of("0087")) fails :short_year
  expect enter_alone("Al", dates_of("1980", "May 0987")) fails :short_year
  expect enter_alone("Al", dates_of(each("2021", "July 2020"))) fails :joins_in_future
  expect enter_alone("Al", dates_of("1990", "1989")) fails :leaves_too_soon
  expect enter_alone("Al", dates_of("1990-12-31", "1990")) fails :leaves_too_soon
  expect enter_alone("Al", dates_of("1990", "2020")) fails :rough_leaving_not_over
  expect enter_alone("Al", dates_of("1990", "June 2020")) fails :rough_leaving_not_over
  expect enter_alone("Al", dates_of("2020-01-01", "?")) fails :unknown_leaving_too_soon
  enter_alone("Al", dates_of("2019-12-31", "?"))
  enter_alone("Al", dates_of("June 2020"))
}

test "a month is over the day after its last" {
  var members = Roll()
  dates = dates_of("1990", "May 2020")
  expect enter(edit members, "Al", dates, day_of(2020, 5, 31)) fails :rough_leaving_not_over
  enter(edit members, "Al", dates, day_of(2020, 6, 1))
}

test "an overlap names the spell that's in the way, and the same rough dates aren't a return" {
  var members = Roll()
  given = [dates_of("1970", "1970"), dates_of("1975", "1980"), dates_of("1980-02-01", "1990")]
  for dates in given { enter(edit members, "Al", dates, june_first) }

  (refused, in_the_way) =
    each((dates_of("1985"), 2), (dates_of("1970", "1970"), 0), (dates_of("1977", "?"), 1))
  enter(edit members, "Al", refused, june_first) catch mistake {
    expect mistake is :overlap(clash) and clash.existing.dates() == given[in_the_way]
    return
  }

  expect false
}

test "what really happened is accepted however roughly it's told, and in any order" (
  truths: List<Truth>,
) {
  given = one_life(truths).map(truth => truth.dates())
  var forward = Roll(), backward = Roll()
  for at, dates in given {
    enter(edit forward, "Al", dates, june_first)
    enter(edit backward, "Al", given[given.size - 1 - at], june_first)
  }

  expect forward == backward
  seen = copy (forward.find("Al") else return)
  correct(edit forward, seen, "Al", seen.dates(), june_first)
  expect forward == backward
}

test "correcting a misspelled name joins two records into one person" {
  var members = Roll()
  enter(edit members, "Ann Lee", dates_of("2000-01-01", "2005-01-01"), june_first)
  enter(edit members, "Anne Lee", dates_of("2010-01-01"), june_first)
  misspelled = copy (members.find("Anne Lee") else panic("she's on the roll"))
  correct(edit members, misspelled, "Ann Lee", [dates_of("2010-01-01")], june_first)
  expect members.by_seniority().map(it => (it.name, it.spells.size)) == [("Ann Lee", 2)]
}

// The claims name a person by their tidied name, but the page looks them up by what was typed.
test "someone is found by the name that they were entered under" (name: Text) {
  typed = each(name, " {name}\u{a0}\u{2003}{name}\t")
  if tidy(typed).is_empty() { return }
  var members = Roll()
  enter(edit members, typed, dates_of("2000-01-01", "2005-02-03"), june_first)
  expect members.find(typed)?.spells == [Spell { joined: day_of(2000), left: day_of(2005, 2, 3) }]
}

test "someone whose leaving is unknown isn't here again if the clock goes back over New Year" {
  var members = Roll()
  enter(edit members, "Al", dates_of("2019", "?"), day_of(2020))
  eve = day_of(2019, 12, 31)
  expect members.find("Al")?.as_of(eve).is_member_on(eve) == false
}
