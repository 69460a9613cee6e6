// The rules count in whole days, so that a length of time is a subtraction.
import time

// A number of days since January 1, 1970.
pub type Day = time.DayNumber

pub const days_per_year = 365.25

// This rounds up, so that someone who leaves on an anniversary never counts as staying past it,
// however the leap days fell.
pub fn days_in(years: Int) -> Int { (F64(years) * days_per_year).ceil().to_int_clamped() }

pub fn date_of(day: Day) -> time.Date { time.Date.from_day_number(day) }

pub fn year_of(day: Day) -> Int { date_of(day).year }

// This is for dates that are known to exist, and not for what a person types.
pub fn day_of(year: Int, month: Int = 1, day: Int = 1) -> Day {
  date = time.Date.of(year, month, day) else panic("there's no such date")
  date.day_number()
}

expect day_of(1970, 1, 2) == 1
expect year_of(day_of(1999, 12, 31)) == 1999 and year_of(day_of(2000)) == 2000

test "no run of years is longer than days_in says" {
  (start, years) = (each(1996..2000), each(1..=10))
  expect Int(day_of(start + years)) - day_of(start) <= days_in(years)
}
