import test_tabs { BrowserTab, css, wait }
import ../picture/island_picture { most_detailed_reeds }
import ../picture/weave { Reed }
import ../rules/club { Club }
import ../rules/days { Day, day_of }
import ../rules/helpers { now }
import ../rules/history { History }
import ../rules/person { Spell }
import ./fixtures { choir, club_from, open_choir, open_club, three_decades }
import ./paints { Paint, paint_of, stacked_reeds, waterline_marks }

with test_tabs

// So small a club has one reed to a row, so a line down the island crosses every one of them.
fn core_sample(tab: BrowserTab) -> List<Point> {
  box = tab.bounding_box(css("#island"))
  List.filled_by(24, i => xy(box.width * 0.45, box.height * 0.36 + 6.0 * F64(i)))
}

fn names_from_top(tab: BrowserTab) -> List<Text> {
  var names = List<Text>()
  for point in core_sample(tab) {
    tab.point_at(css("#island"), point.x, point.y)
    for name in tab.texts(css(".name-tag strong")) {
      if names.last() != name { names.push(name) }
    }
  }

  names
}

fn orange_points(tab: BrowserTab) -> List<Point> {
  core_sample(tab)
    .filter(point => paint_of(tab.color_at(css("#island"), point.x, point.y)) == :founder)
}

test "each member has one reed, with the founders' at the bottom" {
  tab = open_choir()
  tab.type("Date shown", "2014-01-15")
  expect names_from_top(tab) == ["Flo", "Di", "Bo", "Ann"]
  expect tab.texts(css(".roll-call div")) == ["2011 Di Flo", "Founders Ann Bo"]
}

test "a founder's reed is painted orange, until the last one leaves" {
  tab = open_choir()
  tab.type("Date shown", "2020-09-29")
  wait(1500ms)
  orange = orange_points(tab).first() else panic("no reed is orange")
  tab.point_at(css("#island"), orange.x, orange.y)
  expect tab.texts(css(".name-tag strong")) == ["Ann"]
  tab.hover("Play the years")
  tab.type("Date shown", "2020-09-30")
  wait(1500ms)
  expect orange_points(tab).is_empty()
}

test "finding a past member goes to the day that they joined, and follows them" {
  tab = open_choir()
  tab.type("Find a member", "an")
  tab.press("enter")
  expect tab.texts(css(".caption h2")) == ["March 1, 2010"]
  expect tab.texts(css(".name-tag"))
    == ["Ann, a founder from Mar 1, 2010 to Jun 1, 2012 from Jan 15, 2014 to Sep 30, 2020"]
  tab.click("Stop following")
  expect tab.count(css(".name-tag")) == 0
}

test "a tap on a reed follows it, and a tap on the water lets go" {
  tab = open_choir()
  top = core_sample(tab)[4]
  tab.finger_down(css("#island"), top.x, top.y)
  tab.finger_up()
  expect tab.texts(css(".name-tag strong")) == ["Gus"]
  tab.finger_down(css("#island"), top.x, top.y + 200.0)
  tab.finger_up()
  expect tab.count(css(".name-tag")) == 0
}

fn size_of_stage(tab: BrowserTab) -> Extent {
  box = tab.bounding_box(css("#island"))
  Extent { width: box.width, height: box.height }
}

test "as many reeds are painted as there are founders and others" {
  set_time_limit(3m)
  tab = open_choir()
  for (date, founders, others) in [
    ("2010-03-01", 2, 0),
    ("2011-12-31", 2, 4),
    ("2012-01-01", 2, 3),
    ("2014-01-14", 1, 2),
    ("2014-01-15", 2, 2),
    ("2020-09-30", 0, 1),
    ("2027-03-01", 0, 3),
  ] {
    tab.type("Date shown", date)
    wait(1500ms)
    painted = stacked_reeds(size_of_stage(tab), at => tab.color_at(css("#island"), at.x, at.y))
    expect painted == (founders, others)
  }
}

test "the waterline doesn't cross the four digits of a label" {
  set_time_limit(3m)
  tab = open_club(club_from(three_decades))
  tab.resize(each(1280, 360), 800, pixel_ratio: 2.0)
  wait(1500ms)
  expect tab.name_of(css("#island")) == "An island of 1 reed in 1 layer, with 0 drifting away"
  marks = waterline_marks(size_of_stage(tab), 3, at => tab.color_at(css("#island"), at.x, at.y))
  expect marks == (4, 1)
}

// This only says where to look. `most` is the largest that the club has been.
fn reeds_of(tab: BrowserTab, club: Club, day: Day, most: Size) -> List<Reed> {
  weave_on(History(club.roll, none, now), day, size_of_stage(tab), most).reeds
}

fn paint_at(tab: BrowserTab, reed: Reed) -> Paint {
  paint_of(tab.color_at(css("#island"), reed.pose.x, reed.pose.y + reed.pose.bend))
}

fn names_at(tab: BrowserTab, reed: Reed) -> List<Text> {
  tab.point_at(css("#island"), reed.pose.x, reed.pose.y + reed.pose.bend)
  tab.texts(css(".name-tag strong"))
}

test "those who have lately left are painted adrift, until they're long gone" {
  tab = open_choir()
  tab.set_reduced_motion(true)
  tab.type("Date shown", "2014-01-14")
  wait(500ms)
  adrift = reeds_of(tab, choir(), day_of(2014, 1, 14), 6).filter(reed => reed.is_adrift)
  expect adrift.map(reed => paint_at(tab, reed)) == [Paint.founder, :other, :other]
  expect adrift.flat_map(reed => names_at(tab, reed)) == ["Ann", "Cy", "Ed"]
  tab.click(css("#go-to-today"))
  wait(500ms)
  expect adrift.all(reed => paint_at(tab, reed) == :scenery)
}

test "every reed of a large island is painted, in detail or not" {
  set_time_limit(3m)
  members = each(most_detailed_reeds, most_detailed_reeds + 1)
  var crowd = Club {}
  for i in 0..members {
    crowd.roll.add("Member {i}", Spell {
      joined: day_of(if i < 100 { 2024 } else { 2025 + i % 2 }),
    })
  }

  tab = open_club(crowd)
  tab.set_reduced_motion(true)
  wait(500ms)
  painted = reeds_of(tab, crowd, now, members).map(reed => paint_at(tab, reed))
  expect painted.count(it => it == :founder) == 100
    and painted.count(it => it == :other) == members - 100
}
