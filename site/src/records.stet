// The club that the page shows.
import locale
import time
import ./rules/days { Day }
import ./rules/history { History }
import ./rules/sample { sample_club }

pub var today = local_day()

pub live club = sample_club()
pub live history = History(@club.roll, @club.founders_by, @today)

fn local_day() -> Day {
  now = Clock.now()
  (locale.local_date(now) else time.date(now)).day_number()
}

// The page may be left open overnight.
task follow_calendar {
  loop {
    await sleep(1m)
    @today = local_day()
  }
}
