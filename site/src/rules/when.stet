// Dates as they were written down, which may be rough.
import json { Json }
import time { Date, YearMonth }
import ./days { Day }

// A leaving is `blank` if there hasn't been one, and `unknown` if nobody knows when it was.
pub type When =
  | blank
  | unknown
  | year(time.Year)
  | month(year: time.Year, month: time.Month)
  | day(Day)

pub When is Json

// These come before and after every Day.
pub const long_ago = -1_000_000
pub const far_off = 3_000_000
pub type Bound = Int where long_ago <= it <= far_off

// The first day that it could mean.
pub fn When.first(self) -> Bound {
  match self {
    :blank => far_off
    :unknown => long_ago
    :year(year) => Date { year, month: 1, day: 1 }.day_number()
    :month(year, month) => Date { year, month, day: 1 }.day_number()
    :day(day) => day
  }
}

pub fn When.last(self) -> Bound {
  match self {
    :year(year) => Date { year, month: 12, day: 31 }.day_number()
    :month(year, month) => YearMonth { year, month }.last_day().day_number()
    :day(day) => day
    :blank | :unknown => far_off
  }
}

// The day that it usually counts as.
pub fn When.middle(self) -> Bound {
  match self {
    :year(year) => Date { year, month: 7, day: 1 }.day_number()
    :month(year, month) => Date { year, month, day: 15 }.day_number()
    else => @last()
  }
}

pub fn When.is_rough(self) -> Bool { self is :year(_) | :month(_, _) | :unknown }

// The dates of one spell.
pub data Dates { joined: When = :blank, left: When = :blank }

pub Dates is Json

pub fn Dates.are_rough(self) -> Bool { @joined.is_rough() or @left.is_rough() }

pub fn Dates.could_mean(self, joined: Day, left: Day?) -> Bool {
  @joined != :unknown
    and @joined.first() <= joined <= @joined.last()
    and if left is some(day) { @left.first() <= day <= @left.last() } else { @left == :blank }
}

// The days on which a spell could really have begun and ended.
pub data Leeway { first_joining: Int, last_joining: Int, first_leaving: Int, last_leaving: Int }

// Someone who has been entered has joined by today, and if their leaving is unknown, has left.
pub fn Dates.leeway(self, today: Day) -> Leeway {
  first_joining = @joined.first()
  Leeway {
    first_joining,
    last_joining: min(@joined.last(), max(today, first_joining)),
    first_leaving: @left.first(),
    last_leaving: if @left == :unknown { max(today, first_joining + 1) } else { @left.last() },
  }.between(long_ago, far_off)
}

// What's left for a spell that begins no sooner than `from`, ends by `to` and has at least a day.
pub fn Leeway.between(self, from: Int, to: Int) -> Leeway {
  (first_joining, last_leaving) = (max(@first_joining, from), min(@last_leaving, to))
  Leeway {
    first_joining,
    last_joining: min(@last_joining, last_leaving - 1),
    first_leaving: max(@first_leaving, first_joining + 1),
    last_leaving,
  }
}

pub fn Leeway.has_room(self) -> Bool {
  @first_joining <= @last_joining and @first_leaving <= @last_leaving
}

pub fn Leeway.may_precede(self, other: Leeway) -> Bool { @first_leaving <= other.last_joining }

test "a year or a month runs from its first day to its last" {
  (when, first, middle, last) = each(
    (When.year(1980), "1980-01-01", "1980-07-01", "1980-12-31"),
    (When.month(1980, 2), "1980-02-01", "1980-02-15", "1980-02-29"),
    (When.month(1981, 2), "1981-02-01", "1981-02-15", "1981-02-28"),
    (When.month(9999, 12), "9999-12-01", "9999-12-15", "9999-12-31"),
  )
  expect [when.first(), when.middle(), when.last()].map(day => "{Date.from_day_number(day)}")
    == [first, middle, last]
}
