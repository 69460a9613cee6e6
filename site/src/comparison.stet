// The layers' staying curves, and how they're being compared.
import ./frames
import ./picture/geometry { mix }
import ./records
import ./rules/cohorts { cohorts_of }

const seconds_per_stop = 1.3

pub table Arrangement | stop: F64 | label: Str {
  as_laid  | 0.0 | "As they were laid"
  aligned  | 1.0 | "Slide to a common beginning"
  overlaid | 2.0 | "Overlay the curves"
}

// How far the layers have moved, on the scale of the arrangements' stops.
pub var progress = 0.0

pub live layers = cohorts_of(records.history)
pub live arrangement = Arrangement.all[@progress.round().to_int_clamped(0, 2)]

pub action glide_to(target: Arrangement) {
  restart if running

  from = @progress
  duration = if frames.prefers_stillness() { 0.0 } else { (target.stop - from).abs() * seconds_per_stop }
  var elapsed = 0.0, last_frame = await Window.next_frame()
  while elapsed < duration {
    part = elapsed / duration
    @progress = mix(from, target.stop, part * part * (3.0 - 2.0 * part))
    now = await Window.next_frame()
    elapsed += frames.seconds_between(last_frame, now)
    last_frame = now
  }

  @progress = target.stop
}

pub fn slide_by_hand(to: F64) {
  glide_to.stop()
  @progress = to
}
