// The layers' staying curves, and how they're being compared.
import ./frames
import ./picture/geometry { mix }
import ./records
import ./rules/cohorts { Cohort, Staying, cohorts_of, staying_of }
import ./rules/history { Grouping, Intake }

const seconds_per_stop = 1.3

// One layer, or with no intake, all of them together.
pub data Group { intake: Intake?, staying: Staying }

pub table Arrangement | stop: F64 | label: Str {
  as_laid             | 0.0       | "As they were laid"
  aligned             | 1.0       | "Slide to a common beginning"
  overlaid            | 2.0       | "Overlay the curves"
}

// How far the layers have moved, on the scale of the arrangements' stops.
pub var progress = 0.0
pub var grouping = Grouping.by_year
var picked: List<Intake?> = [:founders, none]
var wanted_years = 5

pub live layers = cohorts_of(records.history, grouping: @grouping)
pub live arrangement = Arrangement.all[@progress.round().to_int_clamped(0, 2)]

live everyone = staying_of(records.history, none)
pub live groups = @picked.map(intake => group_of(intake))

pub live most_years = max((Int(records.today) - records.history.first_day()) / 366, 1)
pub live years = min(@wanted_years, @most_years)

fn layer_of(intake: Intake?) -> Cohort? { @layers.first_where(layer => layer.intake == intake) }

// A layer that was picked may since have been edited away, and then everyone stands in for it.
fn group_of(intake: Intake?) -> Group {
  layer = layer_of(intake) else return Group { intake: none, staying: @everyone }
  Group { intake, staying: layer.staying }
}

pub fn pick(side: Size, intake: Intake?) { @picked[side] = intake }

pub fn regroup(chosen: Grouping) {
  @picked = @picked.map(intake => layer_of(intake)?.regrouped(chosen))
  @grouping = chosen
}

pub fn read_at(anniversary: Int) { @wanted_years = anniversary }

pub action glide_to(target: Arrangement) {
  restart if running

  from = @progress
  duration = if frames.prefers_stillness() {
    0.0
  } else {
    (target.stop - from).abs() * seconds_per_stop
  }

  var elapsed = 0.0, last_frame = await Window.next_frame()
  while elapsed < duration {
    part = elapsed / duration
    @progress = mix(from, target.stop, part * part * (3.0 - 2.0 * part))
    now = await Window.next_frame()
    elapsed += frames.seconds_between(last_frame, now)
    last_frame = now
  }

  @progress = target.stop
}

pub fn slide_by_hand(to: F64) {
  glide_to.stop()
  @progress = to
}
