// Paints the number of members, and of founders, behind the timeline.
import browser
import ../rules/founders { Census }
import ../rules/history { History }
import ./axis { Axis }
import ./geometry { Extent, Point, xy }
import ./inks
import ./pen { Pen, line, shape, write }

const label_height = 20.0
const headroom = 12.0

pub fn paint_tide(pen: Pen, size: Extent, history: History, tide: [Census]) {
  floor = size.height - label_height
  most = tide.map(reading => reading.members).max() else 0
  shape(pen, mound(tide.map(reading => reading.members), most, size), "#4f7f66")
  shape(pen, mound(tide.map(reading => reading.founders), most, size), inks.founders)
  years = Axis { first: history.first_day(), last: history.today, left: 0.0, right: size.width }
  for tick in years.calendar_ticks() {
    line(pen, [xy(tick.x, floor), xy(tick.x, floor + 4.0)], inks.muted)
    x = max(16.0, min(tick.x, size.width - 16.0))
    write(pen, tick.label, xy(x, floor + 13.0), inks.muted, align: :center)
  }
}

fn mound(counts: [Size], most: Size, size: Extent) -> List<Point> {
  floor = size.height - label_height
  crest = List.filled_by(
    counts.size,
    i => xy(
      size.width * F64(i) / F64(counts.size - 1),
      floor - (floor - headroom) * F64(counts[i]) / F64(max(most, 1)),
    ),
  )
  crest + [xy(size.width, floor), xy(0.0, floor)]
}
