// Paints the island from its weave.
import browser
import ../rules/days { Day }
import ./geometry { Area, Extent, mix, scatter, xy }
import ./inks { Dye, dye_of }
import ./pen { Pen, line, write }
import ./scenery
import ./weave { Band, Pose, Reed, Weave }

const label_gap = 16.0

// Any more reeds than this are too thin to show an outline or a grain, and too slow to paint so.
pub const most_detailed_reeds = 300

pub fn paint_island(pen: Pen, stage: Extent, day: Day, woven: Weave, seconds: F64) {
  // Each reed of the weave is painted once, however many there are.
  claim paint_reed.calls.size == woven.reeds.size
  claim before paint_reed(_, painted, _, _) {
    woven.reeds.get(paint_reed.calls.size) is some(next) and identical(painted, next)
  }

  scenery.paint_lake(pen, stage, seconds)
  pen.save()
  pen.translate(0, bob(seconds))
  if not woven.bands.is_empty() { scenery.paint_clubhouse(pen, woven.hull) }
  is_detailed = woven.reeds.size <= most_detailed_reeds
  for reed in woven.reeds {
    paint_reed(pen, reed, dye_of(reed.intake, day), is_detailed: is_detailed)
  }

  pen.restore()
  labels = labels_of(pen, woven.bands)
  scenery.paint_surface(pen, stage, seconds, labels.map(label => label.area))
  paint_labels(pen, labels)
}

// Paints one person's reed again, in front and glowing.
pub fn paint_spotlight(pen: Pen, day: Day, woven: Weave, who: Size, seconds: F64) {
  reed = woven.reeds.first_where(it => it.who == who) else return
  pen.save()
  pen.translate(0, bob(seconds))
  pen.shadow_color = "white"
  pen.shadow_blur = 10
  pose = Pose { ..reed.pose, thickness: max(reed.pose.thickness, 6.0), opacity: 1.0 }
  paint_reed(pen, Reed { ..reed, pose }, Dye { ..dye_of(reed.intake, day), lightness: 84.0 })
  pen.restore()
}

fn bob(seconds: F64) -> F64 { 1.5 * (seconds * 0.9).sin() }

// A reed is drawn as a sheaf with pointed ends.
fn paint_reed(pen: Pen, reed: Reed, dye: Dye, is_detailed: Bool = true) {
  pose = reed.pose
  girth = pose.thickness * 0.66
  pen.save()
  pen.translate(pose.x, pose.y)
  pen.rotate(pose.tilt)
  pen.global_alpha = pose.opacity
  trace_sheaf(pen, pose.length / 2.0, pose.bend - girth, pose.bend + girth)
  if is_detailed {
    pen.stroke_style = dye.color(lighter: -32.0)
    pen.line_width = min(girth, 2.5)
    pen.stroke()
  }

  pen.fill_style = dye.color(lighter: scatter(reed.who, 5) * (if is_detailed { 2.5 } else { 6.0 }))
  pen.fill()
  if is_detailed {
    paint_grain(pen, pose, girth, dye, 0.12 * scatter(reed.who, 7))
  }

  pen.restore()
}

// The fibers fray out at each end, and one tie near the middle makes the reeds easy to count.
fn paint_grain(pen: Pen, pose: Pose, girth: F64, dye: Dye, tie_at: F64) {
  pen.line_width = min(girth * 0.2, 1.3)
  for (offset, lighter) in [(-0.62, 14.0), (-0.2, -9.0), (0.15, 7.0), (0.58, -14.0)] {
    (reach, fray) = (pose.length / 2.0 + 5.0 + lighter * 0.25, -offset * girth * 0.45)
    pull = (pose.bend + offset * girth - fray / 4.0) / 0.75
    pen.begin_path()
    pen.move_to(-reach, fray)
    pen.bezier_curve_to(-reach * 0.7, pull, reach * 0.7, pull, reach, fray)
    pen.stroke_style = dye.color(lighter: lighter)
    pen.stroke()
  }

  x = pose.length * tie_at
  tie = [xy(x, pose.bend - girth), xy(x, pose.bend + girth)]
  line(pen, tie, dye.color(lighter: -30.0), width: 3.0)
}

// The middle of a cubic curve is three quarters of the way to its control points.
fn trace_sheaf(pen: Pen, reach: F64, top: F64, bottom: F64) {
  shoulder = reach * 0.8
  pen.begin_path()
  pen.move_to(-reach, 0)
  pen.bezier_curve_to(-shoulder, top / 0.75, shoulder, top / 0.75, reach, 0)
  pen.bezier_curve_to(shoulder, bottom / 0.75, -shoulder, bottom / 0.75, -reach, 0)
}

// `area` takes in the words, and the dash that points from them to their layer.
data Label { text: Text, area: Area }

// The oldest layer is always named, and each one above it is if there's room.
fn labels_of(pen: Pen, bands: [Band]) -> List<Label> {
  var labels = List<Label>(), last_y = F64.infinity()
  for band in bands {
    text = band.intake.label()
    width = pen.measure_text(text).width + 13.0
    (right, y) = (max(band.edge.x - 13.0, width + 2.0), band.edge.y)
    if last_y - y < label_gap { continue }
    area = Area {
      left: right - width,
      right,
      top: y - label_gap / 2.0,
      bottom: y + label_gap / 2.0,
    }

    labels.push(Label { text, area })
    last_y = y
  }

  labels
}

fn paint_labels(pen: Pen, labels: [Label]) {
  pen.save()
  pen.shadow_color = inks.deep
  pen.shadow_blur = 4
  for label in labels {
    (x, y) = (label.area.right, mix(label.area.top, label.area.bottom, 0.5))
    line(pen, [xy(x - 9.0, y), xy(x, y)], inks.muted)
    write(pen, label.text, xy(x - 13.0, y), inks.ink, align: :right)
  }

  pen.restore()
}
