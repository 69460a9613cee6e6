// Dates as they were written down, which may be rough.
import json { Json }
import time { Date }
import ./days { Day, day_of }

// A leaving is `blank` if there hasn't been one, and `unknown` if nobody knows when it was.
pub type When =
  | blank
  | unknown
  | year(time.Year)
  | month(year: time.Year, month: time.Month)
  | day(Day)

pub When is Json

// These come before and after every Day.
pub const long_ago = -1_000_000
pub const far_off = 3_000_000
pub type Bound = Int where long_ago <= it <= far_off

// The first day that it could mean.
pub fn When.first(self) -> Bound {
  match self {
    :blank => far_off
    :unknown => long_ago
    :year(year) => day_of(year)
    :month(year, month) => day_of(year, month)
    :day(day) => day
  }
}

pub fn When.last(self) -> Bound {
  match self {
    :year(year) => day_of(year, 12, 31)
    :month(year, month) => day_of(year, month, time.days_in_month(year, month))
    :day(day) => day
    :blank | :unknown => far_off
  }
}

// The day that it usually counts as.
pub fn When.middle(self) -> Bound {
  match self {
    :year(year) => day_of(year, 7, 1)
    :month(year, month) => day_of(year, month, 15)
    else => @last()
  }
}

pub fn When.is_rough(self) -> Bool { self is :year(_) | :month(_, _) | :unknown }

test "a year or a month runs from its first day to its last" {
  (when, first, middle, last) = each(
    (When.year(1980), "1980-01-01", "1980-07-01", "1980-12-31"),
    (When.month(1980, 2), "1980-02-01", "1980-02-15", "1980-02-29"),
    (When.month(1981, 2), "1981-02-01", "1981-02-15", "1981-02-28"),
    (When.month(9999, 12), "9999-12-01", "9999-12-15", "9999-12-31"),
  )
  expect [when.first(), when.middle(), when.last()].map(day => "{Date.from_day_number(day)}")
    == [first, middle, last]
}
