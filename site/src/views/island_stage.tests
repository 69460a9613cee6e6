import test_tabs { BrowserTab, TestColor, css, wait }
import ./fixtures { open_choir }

with test_tabs

// So small a club has one reed to a row, so a line down the island crosses every one of them.
fn core_sample(tab: BrowserTab) -> List<Point> {
  box = tab.bounding_box(css("#island"))
  List.filled_by(24, i => xy(box.width * 0.45, box.height * 0.36 + 6.0 * F64(i)))
}

fn names_from_top(tab: BrowserTab) -> List<Text> {
  var names = List<Text>()
  for point in core_sample(tab) {
    tab.point_at(css("#island"), point.x, point.y)
    for name in tab.texts(css(".name-tag strong")) {
      if names.last() != name { names.push(name) }
    }
  }

  names
}

fn is_orange(color: TestColor) -> Bool { color.r > color.g + 50 and color.r > color.b + 80 }

fn orange_points(tab: BrowserTab) -> List<Point> {
  core_sample(tab).filter(point => is_orange(tab.color_at(css("#island"), point.x, point.y)))
}

test "each member has one reed, with the founders' at the bottom" {
  tab = open_choir()
  tab.type("Date shown", "2014-01-15")
  expect names_from_top(tab) == ["Flo", "Di", "Bo", "Ann"]
  expect tab.texts(css(".roll-call div")) == ["2011 Di Flo", "Founders Ann Bo"]
}

test "a founder's reed is painted orange, until the last one leaves" {
  tab = open_choir()
  tab.type("Date shown", "2020-09-29")
  wait(1500ms)
  orange = orange_points(tab).first() else panic("no reed is orange")
  tab.point_at(css("#island"), orange.x, orange.y)
  expect tab.texts(css(".name-tag strong")) == ["Ann"]
  tab.hover("Play the years")
  tab.type("Date shown", "2020-09-30")
  wait(1500ms)
  expect orange_points(tab).is_empty()
}

test "finding a past member goes to the day that they joined, and follows them" {
  tab = open_choir()
  tab.type("Find a member", "an")
  tab.press("enter")
  expect tab.texts(css(".caption h2")) == ["March 1, 2010"]
  expect tab.texts(css(".name-tag"))
    == ["Ann, a founder from Mar 1, 2010 to Jun 1, 2012 from Jan 15, 2014 to Sep 30, 2020"]
  tab.click("Stop following")
  expect tab.count(css(".name-tag")) == 0
}

test "a tap on a reed follows it, and a tap on the water lets go" {
  tab = open_choir()
  top = core_sample(tab)[4]
  tab.finger_down(css("#island"), top.x, top.y)
  tab.finger_up()
  expect tab.texts(css(".name-tag strong")) == ["Gus"]
  tab.finger_down(css("#island"), top.x, top.y + 200.0)
  tab.finger_up()
  expect tab.count(css(".name-tag")) == 0
}
