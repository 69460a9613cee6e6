// Which day of the club's history the island shows.
import ./records
import ./rules/days { Day }
import ./rules/founders { census_on }
import ./rules/tide { tide_of }

// With none, the island shows today.
var chosen: Day? = none

pub live day: Day = max(records.history.first_day(), min(@chosen else records.today, records.today))
pub live census = census_on(records.history, @day)
pub live tide = tide_of(records.history)
pub live most_members = @tide.map(reading => reading.members).max() else 0

pub fn go_to(target: Day) {
  @chosen = if target < records.today { target } else { none }
}
