// The club that the page shows, which is kept in the browser.
import locale
import storage
import time
import extra/undo
import widgets/dialog
import ./rules/club { Club, Details }
import ./rules/days { Day }
import ./rules/entry
import ./rules/history { History }
import ./rules/person { Person }
import ./rules/sample { sample_club }
import ./rules/sheet/reading { read_sheet }
import ./rules/when { Dates }
import ./rules/written_date { DateOrder }

pub var today = local_day()

var steps = undo.History<Club>.new(max_steps: 50)

// Once another tab has changed the club, an Undo here would erase that tab's work.
live saved = storage.slot("club", sample_club(), on.outside_change: @steps.clear())

pub live club = @saved.value
pub live is_unreadable = @saved.is_unreadable
pub live can_undo = @steps.can_undo()
pub live can_redo = @steps.can_redo()
pub live history = History(@club.roll, @club.founders_by, @today)

// Makes a change as one step for Undo. One that's refused is no step, and leaves Redo as it was.
fn change_club<E>(make_change: pure fn(edit Club) fails E) fails E {
  before = @club
  @saved.change(make_change)
  @steps.record(before)
}

pub fn add_member(name: Str, dates: Dates) {
  day = @today
  change_club(it => entry.enter(edit it.roll, name, dates, day))
}

pub fn correct_member(seen: Person, name: Str, spells: [Dates]) {
  day = @today
  change_club(it => entry.correct(edit it.roll, seen, name, spells, day))
}

pub fn erase_member(seen: Person) { change_club(it => entry.erase(edit it.roll, seen)) }

pub fn set_details(seen: Details, wanted: Details) {
  change_club(it => it.set_details(seen, wanted))
}

pub fn add_sheet(text: Str, order: DateOrder) {
  day = @today
  change_club(it => it = read_sheet(text, order, copy it.roll, day).applied_to(it))
}

// Asks first if anything would be lost, and returns whether the club was replaced.
pub fn replace_club(replacement: Club) -> Bool {
  has_work = not @club.roll.people.is_empty() and @club != sample_club()
  if has_work {
    is_sure = await dialog.confirm(
      "Replace {@club.title()}?",
      detail: "This browser keeps one club at a time. Download the roll first if you want to keep it.",
      accept: "Replace it",
      is_destructive: true,
    )
    if not is_sure { return false }
  }

  @steps.record(@club)
  @saved.set(replacement)
  true
}

pub fn step_back() {
  var restored = copy @club
  if @steps.undo(edit restored) { @saved.set(restored) }
}

pub fn step_forward() {
  var restored = copy @club
  if @steps.redo(edit restored) { @saved.set(restored) }
}

fn local_day() -> Day {
  now = Clock.now()
  (locale.local_date(now) else time.date(now)).day_number()
}

// The page may be left open overnight.
task follow_calendar {
  loop {
    await sleep(1m)
    @today = local_day()
  }
}
