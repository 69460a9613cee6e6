// Which day of the club's history the island shows.
import ./frames
import ./milestones { milestones_of }
import ./records
import ./rules/days { Day, days_per_year }
import ./rules/founders { census_on }
import ./rules/rough/evidence { evidence_in }
import ./rules/rough/possible_founders { count_possible_founders }
import ./rules/tide { tide_of }

// With none, the island shows today.
var chosen: Day? = none
pub var is_playing = false

pub live day: Day = max(records.history.first_day(), min(@chosen else records.today, records.today))
pub live census = census_on(records.history, @day)
live known = evidence_in(records.history)
pub live is_in_doubt = evidence.is_in_doubt(@known, @day)
pub live marked = milestones_of(records.history, @known)
pub live possible_founders = count_possible_founders(@known, records.club.founders_by)

pub live tide = tide_of(records.history)
pub live most_members = @tide.map(reading => reading.members).max() else 0

pub fn go_to(target: Day) {
  pause()
  @chosen = if target < records.today { target } else { none }
}

pub fn pause() { @is_playing = false }

pub fn play_or_pause() {
  if not @is_playing and @day == records.today { @chosen = records.history.first_day() }
  @is_playing = not @is_playing
}

// A year takes about a second, unless the whole history would then be very short or very long.
fn days_per_second() -> F64 {
  span = F64(Int(records.today) - records.history.first_day())
  span / (span / days_per_year).clamp(10.0, 60.0)
}

// Playing lingers on each marked day.
task play {
  run while @is_playing

  loop {
    ahead = @marked.filter_map(milestone => milestone.day).filter(marked_day => marked_day > @day)
    await sail_to(ahead.min() else records.today)
    if @day == records.today { break }
    await sleep(2s)
  }

  go_to(records.today)
}

fn sail_to(stop: Day) {
  var reached = F64(@day), last_frame = await Window.next_frame()
  while reached < F64(stop) {
    now = await Window.next_frame()
    reached += frames.seconds_between(last_frame, now) * days_per_second()
    last_frame = now
    @chosen = Day(min(reached.floor().to_int_clamped(), stop))
  }
}
