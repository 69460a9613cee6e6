import test_tabs { BrowserTab, css, wait }
import ./fixtures { choir, club_from, layer_names, open_staying, table_rows, three_decades }

with test_tabs

// The choir's chart is 17 years wide. `height` is from 0 at its bottom to 1 at its top.
fn spot(tab: BrowserTab, years: F64, height: F64) -> (F64, F64) {
  box = tab.bounding_box(css("#strata"))
  (66.0 + (box.width - 86.0) * years / 17.0, 14.0 + (box.height - 60.0) * (1.0 - height))
}

fn is_painted(tab: BrowserTab, years: F64, height: F64) -> Bool {
  (x, y) = spot(tab, years, height)
  tab.color_at(css("#strata"), x, y).a > 220
}

// A bud stands eight pixels above its curve.
fn has_bud(tab: BrowserTab, years: F64, height: F64) -> Bool {
  (x, y) = spot(tab, years, height)
  tab.color_at(css("#strata"), x, y - 8.0).a > 220
}

// Counts the buds over a level stretch of a curve, in steps that are narrower than a bud.
fn buds_along(tab: BrowserTab, from: F64, to: F64, height: F64) -> Int {
  var buds = 0, was_on_bud = false, years = from
  while years < to {
    is_on_bud = has_bud(tab, years, height)
    if is_on_bud and not was_on_bud { buds += 1 }
    was_on_bud = is_on_bud
    years += 0.06
  }

  buds
}

// Until the three layers are overlaid, each fills 88% of its row.
fn height_in(row: Int, share: F64) -> F64 { (F64(row) + share * 0.88) / 3.0 }

// Clicks up the chart, and returns the layers that are compared in turn.
fn rows_from_bottom(tab: BrowserTab) -> List<Text> {
  wait(500ms)
  var labels = List<Text>()
  for i in 0..8 {
    (x, y) = spot(tab, 8.0, (F64(i) + 0.5) / 8.0)
    tab.finger_down(css("#strata"), x, y)
    tab.finger_up()
    if labels.last() != tab.value("Compare") { labels.push(tab.value("Compare")) }
  }

  labels
}

// Sliding.

// The top row is Gus, who joined 14.2 years in, and has stayed 2.8.
test "a layer slides to the beginning, and is no longer than it has been watched" {
  tab = open_staying(choir())
  wait(500ms)
  places = [0.2, 2.7, 3.0, 14.0, 14.4, 16.9]
  expect places.filter(years => is_painted(tab, years, 0.8)) == [14.4, 16.9]
  tab.click("Slide to a common beginning")
  wait(2s)
  expect places.filter(years => is_painted(tab, years, 0.8)) == [0.2, 2.7]
}

test "the slider takes over from a glide" {
  tab = open_staying(choir())
  tab.click("Overlay the curves")
  wait(500ms)
  tab.type("Slide the layers", "0.5")
  wait(3s)
  expect tab.value("Slide the layers") == "0.5" and is_painted(tab, 8.0, 0.8)
}

test "for someone who prefers less motion, the layers don't glide" {
  tab = open_staying(choir())
  tab.set_reduced_motion(true)
  tab.click("Overlay the curves")
  wait(500ms)
  expect tab.value("Slide the layers") == "2"
}

// Curves.

test "a layer that's clicked is drawn at its own shares, and no further than it was watched" {
  tab = open_staying(choir())
  wait(500ms)
  (x, y) = spot(tab, 3.0, 0.5)
  tab.finger_down(css("#strata"), x, y)
  tab.finger_up()
  expect tab.value("Compare") == "2011"
  tab.type("Slide the layers", "2")
  wait(500ms)
  expect is_painted(tab, 6.5, 0.75) and is_painted(tab, 15.3, 0.375)
  expect is_painted(tab, 12.5, 3.0 / 14.0)
  expect not is_painted(tab, 8.5, 0.75) and not is_painted(tab, 15.9, 0.375)
}

test "a club in which every leaving is unknown has no curve at all" {
  tab = open_staying(club_from("Ann,2010-03-01,?"))
  tab.type("Slide the layers", "2")
  wait(500ms)
  expect tab.texts(css(".group strong")) == ["Not known", "Not known"]
  expect not is_painted(tab, 0.4, 1.0)
}

test "the chart has a row for each decade, which a click compares" {
  set_time_limit(3m)
  tab = open_staying(club_from(three_decades))
  tab.click("By decade")
  tab.type("Slide the layers", each("0", "1"))
  expect rows_from_bottom(tab) == ["Founders", "1970s", "1980s", "2000s"]
}

// This chart is 49.2 years wide. Only the 1980s have a curve at 25% after ten years.
test "overlaid, a decade has its own curve, which a click compares" {
  tab = open_staying(club_from(three_decades))
  tab.click("By decade")
  tab.type("Slide the layers", "2")
  wait(500ms)
  scale = 17.0 / 49.16
  (x, y) = spot(tab, 10.0 * scale, 0.25)
  tab.finger_down(css("#strata"), x, y)
  tab.finger_up()
  wait(500ms)
  expect tab.value("Compare") == "1980s"
  expect is_painted(tab, 6.0 * scale, 0.5) and is_painted(tab, 10.0 * scale, 0.25)
  expect not is_painted(tab, 13.0 * scale, 0.25)
}

test "a decade takes rough dates by their counted days, and leaves out unknown leavings" {
  set_time_limit(3m)
  lines = "Ann,1980,\nBo,Dec 1989,1995\nCy,1985,?\nDi,1990,deceased\nEd,1983,1986"
  tab = open_staying(club_from(lines))
  tab.click("By decade")
  expect table_rows(tab)[1..] == [
    "1980s 3 0 1 100% 50% Not known 3.0 years 5.5 years",
    "1990s 1 0 1 Not known Not known Not known Not known Not known",
  ]
  expect rows_from_bottom(tab) == ["Founders", "1980s"]
  tab.click("Island")
  tab.type("Find a member", "Di")
  tab.press("enter")
  expect tab.texts(css(".name-tag")) == ["Di from 1990 to an unknown day"]
  tab.click("Members")
  tab.click("Download")
  expect table_rows(tab).has("Di 1990 1990 Unknown Not known")
  expect tab.downloads()[0].text().contains("Di,1990,Unknown")
}

// Buds.

// 2011's layer starts 0.92 years in. Ed has stayed for 4.41 years, and Di for 15.67.
test "each layer has a bud for everyone who's still here, and none for those who left" {
  set_time_limit(3m)
  tab = open_staying(choir())
  wait(500ms)
  expect has_bud(tab, 5.33, height_in(1, 0.75)) and has_bud(tab, 16.59, height_in(1, 0.375))
  expect has_bud(tab, 17.0, height_in(2, 1.0))
  for (row, share, from, to, buds) in [
    (0, 1.0, 0.0, 5.3, 0),
    (0, 0.5, 5.3, 9.3, 0),
    (1, 1.0, 0.9, 3.6, 0),
    (1, 0.75, 3.6, 8.6, 1),
    (1, 0.375, 8.6, 17.2, 1),
    (2, 1.0, 14.0, 17.2, 1),
  ] {
    expect buds_along(tab, from, to, height_in(row, share)) == buds
  }
}

test "a compared curve keeps its buds when the layers are overlaid" {
  set_time_limit(3m)
  tab = open_staying(choir())
  tab.type("Slide the layers", "2")
  wait(500ms)
  (early, late) = (6.0 / 7.0, 3.0 / 14.0)
  expect has_bud(tab, 2.83, early) and has_bud(tab, 4.41, early) and has_bud(tab, 15.67, late)
  expect buds_along(tab, 2.6, 4.9, early) == 2 and buds_along(tab, 9.2, 17.2, late) == 1
}

// The 2020s start 10 years in. Di has stayed for 1.16 years, and Cy for 6.16.
test "a decade that isn't over has a bud for each of its people who's still here" {
  set_time_limit(3m)
  lines = "Ann,2010-01-01,\nBo,2020-01-01,2022-01-01\nCy,2021-01-01,\nDi,2026-01-01,"
  tab = open_staying(club_from("{lines}\nEd,2020-06-01,2026-06-01"))
  tab.click("By decade")
  expect layer_names(tab) == ["Founders", "2020s"]
  expect table_rows(tab)[1] == "2020s 4 2 100% 67% Too soon 6.0 years 6.2 years"
  wait(500ms)
  buds = [(1.0, 9.8, 12.0), (2.0 / 3.0, 12.0, 15.8), (1.0 / 3.0, 15.9, 17.2)].map(
    ((share, from, to)) => buds_along(tab, from, to, (1.0 + share * 0.88) / 2.0)
  )
  expect buds == [1, 0, 1]
  tab.click("Island")
  expect tab.texts(css(".roll-call dt")) == ["2026", "2021", "Founders"]
}
