// The club that the page shows, which is kept in the browser.
import locale
import storage
import time
import extra/undo
import ./rules/club { Club, Details }
import ./rules/days { Day }
import ./rules/entry { Dates }
import ./rules/history { History }
import ./rules/person { Person }
import ./rules/sample { sample_club }

pub var today = local_day()

var steps = undo.History<Club>.new(max_steps: 50)

// Once another tab has changed the club, an Undo here would erase that tab's work.
live saved = storage.slot("club", sample_club(), on.outside_change: @steps.clear())

pub live club = @saved.value
pub live is_unreadable = @saved.is_unreadable
pub live can_undo = @steps.can_undo()
pub live can_redo = @steps.can_redo()
pub live history = History(@club.roll, @club.founders_by, @today)

pub fn add_member(name: Str, dates: Dates) {
  (before, day) = (@club, @today)
  @saved.change(it => entry.enter(edit it.roll, name, dates, day))
  @steps.record(before)
}

pub fn correct_member(seen: Person, name: Str, spells: [Dates]) {
  (before, day) = (@club, @today)
  @saved.change(it => entry.correct(edit it.roll, seen, name, spells, day))
  @steps.record(before)
}

pub fn erase_member(seen: Person) {
  before = @club
  @saved.change(it => entry.erase(edit it.roll, seen))
  @steps.record(before)
}

pub fn set_details(seen: Details, wanted: Details) {
  before = @club
  @saved.change(it => it.set_details(seen, wanted))
  @steps.record(before)
}

pub fn set_club(replacement: Club) {
  @steps.record(@club)
  @saved.set(replacement)
}

pub fn step_back() {
  var restored = copy @club
  if @steps.undo(edit restored) { @saved.set(restored) }
}

pub fn step_forward() {
  var restored = copy @club
  if @steps.redo(edit restored) { @saved.set(restored) }
}

fn local_day() -> Day {
  now = Clock.now()
  (locale.local_date(now) else time.date(now)).day_number()
}

// The page may be left open overnight.
task follow_calendar {
  loop {
    await sleep(1m)
    @today = local_day()
  }
}
