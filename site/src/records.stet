// The club that the page shows, which is kept in the browser.
import locale
import storage
import time
import ./rules/days { Day }
import ./rules/entry { Dates }
import ./rules/history { History }
import ./rules/sample { sample_club }

pub var today = local_day()

live saved = storage.slot("club", sample_club())

pub live club = @saved.value
pub live is_unreadable = @saved.is_unreadable
pub live history = History(@club.roll, @club.founders_by, @today)

pub fn add_member(name: Str, dates: Dates) {
  day = @today
  @saved.change(it => entry.enter(edit it.roll, name, dates, day))
}

fn local_day() -> Day {
  now = Clock.now()
  (locale.local_date(now) else time.date(now)).day_number()
}

// The page may be left open overnight.
task follow_calendar {
  loop {
    await sleep(1m)
    @today = local_day()
  }
}
