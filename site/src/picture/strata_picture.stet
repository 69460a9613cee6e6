// Paints the layers as staying curves.
import browser
import ../rules/days { Day }
import ../rules/history { Grouping }
import ./axis { Tick }
import ./geometry { mix, xy }
import ./inks { dye_of }
import ./pen { Pen, disc, line, shape, write }
import ./strata { Chart, Stratum, Trace }

const grid = "rgb(169 195 198 / 0.14)"
const label_gap = 14.0

table calendar_title(grouping: Grouping) -> Str {
  :by_year   => "The year that each layer was laid"
  :by_decade => "When each decade's first member joined"
}

pub fn paint_strata(pen: Pen, chart: Chart, layers: [Stratum], grouping: Grouping, today: Day) {
  // Each shoot of every layer gets a bud, and there are no others.
  claim disc.calls.size == layers.sum(layer => layer.trace.shoots.size)

  pen.global_alpha = max(1.0 - 2.0 * chart.slide, 0.0)
  paint_time(pen, chart, chart.time.calendar_ticks(), calendar_title(grouping))
  pen.global_alpha = max(2.0 * chart.slide - 1.0, 0.0)
  paint_time(pen, chart, chart.time.anniversary_ticks(), "Years as a member")
  pen.global_alpha = chart.overlay
  paint_percents(pen, chart)
  pen.global_alpha = max(1.0 - 4.0 * chart.overlay, 0.0)
  paint_labels(pen, layers)
  pen.global_alpha = 1

  // The fills fade as the layers come to overlap, which leaves their outlines.
  solidity = (1.0 - chart.overlay).powi(4)
  for layer in layers {
    dye = dye_of(layer.intake, today)
    fill_under(pen, layer.trace, dye.color(opacity: solidity))
    paint_grain(pen, layer.trace, dye.color(lighter: -10.0, opacity: solidity))
    line(pen, layer.trace.steps, dye.color(opacity: chart.overlay * outline_opacity(layers.size)))
  }

  pen.global_alpha = solidity
  for layer in layers { paint_shoots(pen, layer.trace, inks.ink) }

  pen.global_alpha = 1
}

// Picks out one curve, with a ring where its observations end.
pub fn paint_compared(pen: Pen, curve: Trace, color: Str, opacity: F64) {
  weight = ((curve.floor - curve.top) / 30.0).clamp(1.5, 3.0)
  end = curve.steps[curve.steps.size - 1]
  pen.global_alpha = opacity * 0.08
  fill_under(pen, curve, color)
  pen.global_alpha = opacity
  line(pen, curve.steps, color, width: weight)
  paint_shoots(pen, curve, color)
  disc(pen, end, weight * 1.8, color)
  disc(pen, end, weight, inks.deep)
  pen.global_alpha = 1
}

// A length of stay has one place only when the layers begin together.
pub fn paint_reading_line(pen: Pen, chart: Chart, length: Int) {
  x = chart.time.left + chart.width_of(length)
  if chart.slide < 1.0 or x > chart.time.right { return }
  pen.set_line_dash([3, 4])
  line(pen, [xy(x, chart.top), xy(x, chart.bottom)], inks.ink)
}

// The more curves there are, the fainter each is.
fn outline_opacity(count: Size) -> F64 { (1.6 / F64(count).sqrt()).clamp(0.12, 0.7) }

fn fill_under(pen: Pen, curve: Trace, color: Str) {
  (first, last) = (curve.steps[0], curve.steps[curve.steps.size - 1])
  shape(pen, curve.steps + [xy(last.x, curve.floor), xy(first.x, curve.floor)], color)
}

// Rules lines along a thick layer, each as far as the curve stays above it.
fn paint_grain(pen: Pen, curve: Trace, color: Str) {
  count = ((curve.floor - curve.top) / 7.0).to_int_clamped(1, 20)
  for i in 1..count {
    y = mix(curve.floor, curve.top, F64(i) / F64(count))
    end = curve.steps.last_where(point => point.y <= y) else continue
    line(pen, [xy(curve.steps[0].x, y), xy(end.x, y)], color)
  }
}

fn paint_shoots(pen: Pen, curve: Trace, color: Str) {
  height = ((curve.floor - curve.top) * 0.15).clamp(1.0, 8.0)
  for root in curve.shoots {
    bud = xy(root.x, root.y - height)
    line(pen, [root, bud], color)
    disc(pen, bud, 1.5 + height * 0.1, color)
  }
}

fn paint_time(pen: Pen, chart: Chart, ticks: [Tick], title: Str) {
  for tick in ticks {
    line(pen, [xy(tick.x, chart.top), xy(tick.x, chart.bottom + 4.0)], grid)
    write(pen, tick.label, xy(tick.x, chart.bottom + 15.0), inks.muted, align: :center)
  }

  middle = mix(chart.time.left, chart.time.right, 0.5)
  write(pen, title, xy(middle, chart.bottom + 35.0), inks.muted, align: :center)
}

fn paint_percents(pen: Pen, chart: Chart) {
  for percent in [0, 25, 50, 75, 100] {
    y = mix(chart.bottom, chart.top, F64(percent) / 100.0)
    line(pen, [xy(chart.time.left, y), xy(chart.time.right, y)], grid)
    write(pen, "{percent}%", xy(chart.time.left - 8.0, y), inks.muted, align: :right)
  }
}

// A label travels with its layer, and is left out if it would crowd the one below.
fn paint_labels(pen: Pen, layers: [Stratum]) {
  var last_y = F64.infinity()
  for layer in layers {
    y = mix(layer.trace.top, layer.trace.floor, 0.5)
    if last_y - y < label_gap { continue }
    write(pen, layer.intake.label(), xy(layer.trace.steps[0].x - 8.0, y), inks.muted, align: :right)
    last_y = y
  }
}
