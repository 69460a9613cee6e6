// Lays a run of days along a line.
import ../rules/days { Day, day_of, days_in, year_of }
import ./geometry { mix }

pub data Axis { first: Int, last: Int, left: F64, right: F64 }
pub data Tick { x: F64, label: Text }

const tick_room = 52.0

pub fn Axis.x(self, day: Int) -> F64 {
  mix(@left, @right, F64(day - @first) / F64(max(@last - @first, 1)))
}

// The shortest round number of years whose labels have room.
fn Axis.years_per_tick(self) -> Int {
  year_width = @x(365) - @x(0)
  [1, 2, 5, 10, 20, 50, 100].first_where(years => F64(years) * year_width >= tick_room) else 500
}

// Marks the first day of some round years.
pub fn Axis.calendar_ticks(self) -> List<Tick> {
  var ticks = List<Tick>()
  for year in year_of(Day(@first))..=year_of(Day(@last)) {
    if year % @years_per_tick() == 0 and day_of(year) >= @first {
      ticks.push(Tick { x: @x(day_of(year)), label: "{year}" })
    }
  }

  ticks
}

// Marks some round numbers of years from the first day.
pub fn Axis.anniversary_ticks(self) -> List<Tick> {
  var ticks = List<Tick>(), years = 0
  while @first + days_in(years) <= @last {
    ticks.push(Tick { x: @x(@first + days_in(years)), label: "{years}" })
    years += @years_per_tick()
  }

  ticks
}

test "years are marked as often as there's room for" {
  axis = Axis { first: day_of(1977, 4, 16), last: day_of(2001), left: 0.0, right: 300.0 }
  expect axis.calendar_ticks().map(tick => tick.label) == ["1980", "1985", "1990", "1995", "2000"]
  expect axis.anniversary_ticks().map(tick => tick.label) == ["0", "5", "10", "15", "20"]
}
