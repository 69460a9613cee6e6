// Where each layer's staying curve goes, as the layers slide together.
import ../rules/cohorts { Cohort }
import ../rules/curve { Curve, whole }
import ../rules/history { History, Intake }
import ./axis { Axis }
import ./geometry { Extent, Point, mix, xy }

// As `slide` goes from 0 to 1, the layers move from their own years to a common beginning. As
// `overlay` does, each grows from its own row to the whole height. The scale of time never changes.
pub data Chart { time: Axis, top: F64, bottom: F64, slide: F64, overlay: F64 }

// `progress` is from 0 to 2, and takes in the slide and then the overlay.
pub fn Chart.new(size: Extent, history: History, progress: F64) -> Chart {
  Chart {
    time: Axis {
      first: history.first_day(),
      last: history.today,
      left: 66.0,
      right: size.width - 20.0,
    },
    top: 14.0,
    bottom: size.height - 46.0,
    slide: progress.clamp(0.0, 1.0),
    overlay: (progress - 1.0).clamp(0.0, 1.0),
  }
}

pub fn Chart.width_of(self, days: Int) -> F64 { @time.x(days) - @time.x(0) }

// A curve has its 100% at `top` and its 0% at `floor`. Each of its `shoots` is an unfinished stay.
pub data Trace { top: F64, floor: F64, steps: List<Point>, shoots: List<Point> }
pub data Stratum { intake: Intake, trace: Trace }

// A layer that has no curve has no row.
pub fn Chart.strata(self, cohorts: [Cohort]) -> List<Stratum> {
  spec curved = cohorts.filter(cohort => cohort.staying.curve is not none)
  claim result.size == curved.size
  claim every i, cohort in curved {
    result[i].intake == cohort.intake
      and cohort.staying.curve is some(curve)
      and result[i].trace.shoots.size == curve.stays.count(stay => not stay.has_left)
  }

  rows = cohorts.filter(cohort => cohort.staying.curve is not none)
  row_height = (@bottom - @top) / F64(max(rows.size, 1))
  List.filled_by(rows.size, i => {
    curve = rows[i].staying.curve else panic("each row has a curve")
    row_floor = @bottom - row_height * F64(i)
    start = mix(@time.x(rows[i].began), @time.left, @slide)
    (top, floor) =
      (mix(row_floor - row_height * 0.88, @top, @overlay), mix(row_floor, @bottom, @overlay))
    Stratum { intake: rows[i].intake, trace: @trace_of(curve, start, top, floor) }
  })
}

pub fn Chart.trace_of(self, curve: Curve, start: F64, top: F64, floor: F64) -> Trace {
  // The line ends where the curve does, and has a shoot for each unfinished stay.
  claim result.steps.last() is some(end) and identical(end.x, start + @width_of(curve.length))
  claim result.shoots.size == curve.stays.count(stay => not stay.has_left)

  var steps: List<Point> = [xy(start, top)], level = top
  for drop in curve.drops {
    x = start + @width_of(drop.days)
    steps.push(xy(x, level))
    level = level_of(drop.share, top, floor)
    steps.push(xy(x, level))
  }

  steps.push(xy(start + @width_of(curve.length), level))
  shoots = curve.stays.filter(stay => not stay.has_left).map(stay => {
    share = curve.share_after(stay.days) else panic("a curve is as long as its longest stay")
    xy(start + @width_of(stay.days), level_of(share, top, floor))
  })

  Trace { top, floor, steps, shoots }
}

fn level_of(share: Int, top: F64, floor: F64) -> F64 { mix(floor, top, F64(share) / F64(whole)) }

// Returns the layer whose row a point is in, or once they're overlaid, whose curve is nearest.
pub fn Chart.layer_at(self, strata: [Stratum], point: Point) -> Intake? {
  if @overlay < 0.5 {
    return strata.min_by(it => (mix(it.trace.top, it.trace.floor, 0.5) - point.y).abs())?.intake
  }

  strata.min_by(it => it.trace.distance_to(point))?.intake
}

// Every step goes right or down, so its nearest point is found by clamping.
fn Trace.distance_to(self, point: Point) -> F64 {
  var least = F64.infinity()
  for i in 1..@steps.size {
    (from, to) = (@steps[i - 1], @steps[i])
    (x, y) = (max(from.x, min(point.x, to.x)), max(from.y, min(point.y, to.y)))
    least = min(least, (x - point.x).hypot(y - point.y))
  }

  least
}
