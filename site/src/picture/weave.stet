// Where each reed lies on the stage.
import ../rules/days { Day }
import ../rules/history { History, Intake }
import ../rules/island { Drifter, adrift_on, drift_days, layers_on }
import ./geometry { Extent, Point, mix, scatter }
import ./hull { Hull }

const pointer_reach = 10.0

// A reed's ends are `length` apart, on either side of x and y. Its middle is `bend` lower.
pub data Pose { x: F64, y: F64, length: F64, thickness: F64, tilt: F64, bend: F64, opacity: F64 }

pub data Reed { who: Size, intake: Intake, is_adrift: Bool, pose: Pose }

// `edge` is the middle of the layer's left end.
pub data Band { intake: Intake, edge: Point }

// The reeds are in the order that they're painted, so those adrift pass behind the island.
pub data Weave { hull: Hull, reeds: List<Reed>, bands: List<Band> }

// Each layer's share of the island's height is its share of the members.
pub fn weave_on(history: History, day: Day, stage: Extent, most_members: Size) -> Weave {
  // Every member has a reed, and so has everyone who has lately left.
  claim every who, person in history.people {
    if person.is_member_on(day)
        or (person.away_since(day) is some(left) and day - left < drift_days) {
      result.reeds.any(reed => reed.who == who)
    }
  }

  // Each reed has its person's own layer, and is adrift just if they aren't a member.
  claim every reed in result.reeds { reed.is_true_to(history, day) }

  // Nobody has two.
  claim has_no_double(result.reeds)

  layers = layers_on(history, day)
  members = layers.values().sum(layer => layer.size)
  outline = Hull(stage, members, most_members)
  drifters = adrift_on(history, day)
  var reeds = drifters.map(drifter => Reed {
    who: drifter.who,
    intake: history.intake_of(history.people[drifter.who]),
    is_adrift: true,
    pose: drifting_pose(drifter, outline, stage),
  })

  var bands = List<Band>(), floor = 1.0
  for intake, layer in layers {
    invariant every reed in reeds { reed.is_true_to(history, day) }
    invariant every reed in reeds { reed.is_adrift or not _rest.has(reed.intake) }
    invariant has_no_double(reeds)
    invariant every drifter in drifters { reeds.any(reed => reed.who == drifter.who) }
    invariant every laid, whose in layers {
      _rest.has(laid) or every who in whose { reeds.any(reed => reed.who == who) }
    }

    depth = depth_of(layer.size, members)
    bands.push(Band { intake, edge: outline.at(-1.0, floor - depth / 2.0) })
    reeds.append(weave_layer(intake, layer, outline, floor, members))
    floor -= depth
  }

  Weave { hull: outline, reeds, bands }
}

spec fn Reed.is_true_to(self, history: History, day: Day) -> Bool {
  history.people.get(@who) is some(person)
    and person.first_joined() <= day
    and @intake == history.intake_of(person)
    and @is_adrift == not person.is_member_on(day)
}

spec fn has_no_double(reeds: [Reed]) -> Bool {
  every later in 0..reeds.size {
    every earlier in 0..later { reeds[earlier].who != reeds[later].who }
  }
}

// Lays one layer's reeds in rows, from `floor` up.
fn weave_layer(
  intake: Intake,
  layer: [Size],
  outline: Hull,
  floor: F64,
  members: Size,
) -> List<Reed> {
  claim result.map(reed => reed.who) == layer
  claim every reed in result { reed.intake == intake and not reed.is_adrift }

  var reeds = List<Reed>(), row_floor = floor
  rows = rows_of(layer, members)
  for at, row in rows {
    spec below = rows[..at].flat_map(it => it)

    row_depth = depth_of(row.size, members)
    for place, who in row {
      invariant reeds.map(reed => reed.who) == below + row[..place]

      pose = woven_pose(outline, joint(row, place), joint(row, place + 1), row_floor, row_depth)
      reeds.push(Reed { who, intake, is_adrift: false, pose })
    }

    row_floor -= row_depth
  }

  reeds
}

fn depth_of(reeds: Size, members: Size) -> F64 { F64(reeds) / F64(max(members, 1)) }

// Returns whose reed is nearest to a point, if any is within reach of it.
pub fn Weave.who_is_at(self, point: Point) -> Size? {
  nearest = try @reeds.min_by(reed => reed.pose.distance_to(point))
  if nearest.pose.distance_to(point) < pointer_reach { nearest.who } else { none }
}

// This is negative for a point that's inside the reed.
fn Pose.distance_to(self, point: Point) -> F64 {
  (dx, dy) = (point.x - @x, point.y - @y)
  (along, below) = (dx * @tilt.cos() + dy * @tilt.sin(), dy * @tilt.cos() - dx * @tilt.sin())
  to_end = min(along.abs() * 2.0 / @length, 1.0)
  past_end = max(along.abs() - @length / 2.0, 0.0)
  past_end.hypot(below - @bend * (1.0 - to_end * to_end)) - @thickness / 2.0
}

// A larger island has more reeds end to end, which keeps each about twenty times as long as thick.
fn rows_of(layer: [Size], members: Size) -> List<List<Size>> {
  claim result.flat_map(row => row) == layer

  longest_row = (F64(members) / 7.0).sqrt().round().to_int_clamped(1, 1000)
  count = layer.size.ceil_div(longest_row)
  List.filled_by(count, i => layer[layer.size * i / count..layer.size * (i + 1) / count].list())
}

// How far across the hull the reed at `place` begins. The joints are staggered, as in a wall.
fn joint(row: [Size], place: Size) -> F64 {
  span = 2.0 / F64(row.size)
  slack = if 0 < place < row.size { span * 0.2 } else { 0.04 }
  span * F64(place) - 1.0 + slack * scatter(row[0], place)
}

fn woven_pose(outline: Hull, from: F64, to: F64, floor: F64, row_depth: F64) -> Pose {
  depth = floor - row_depth / 2.0
  (start, end) = (outline.at(from, depth), outline.at(to, depth))
  y = mix(start.y, end.y, 0.5)
  thickness = row_depth * outline.height
  Pose {
    x: mix(start.x, end.x, 0.5),
    y,
    length: (end.x - start.x).hypot(end.y - start.y) + thickness * 1.5,
    thickness,
    tilt: (end.y - start.y).atan2(end.x - start.x),
    bend: outline.at(mix(from, to, 0.5), depth).y - y,
    opacity: 1.0,
  }
}

// A loose reed comes out under the island, and the current carries it off to the right.
fn drifting_pose(drifter: Drifter, outline: Hull, stage: Extent) -> Pose {
  gone = F64(drifter.days_away) / F64(drift_days)
  keel = outline.at(0.0, 1.0)
  lane = (scatter(drifter.who, 1) + 1.0) / 2.0
  deepest = min(keel.y + 130.0, stage.height - 18.0)
  Pose {
    x: mix(keel.x + scatter(drifter.who, 2) * outline.width * 0.1, stage.width * 0.96, gone),
    y: mix(keel.y + 16.0, deepest, lane * gone.sqrt()),
    length: (stage.width * 0.085).clamp(50.0, 120.0) * mix(1.0, 0.6, gone),
    thickness: mix(6.5, 4.0, gone),
    tilt: scatter(drifter.who, 3) * 0.55 * gone.sqrt(),
    bend: scatter(drifter.who, 4) * 5.0,
    opacity: mix(0.8, 0.0, gone * gone),
  }
}
