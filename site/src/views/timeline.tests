import test_tabs { BrowserTab, css, open_tab, wait }
import ../rules/days { day_of }
import ./fixtures { open_choir }

with test_tabs

fn date_shown(tab: BrowserTab) -> Text { tab.texts(css(".caption h2"))[0] }

test "playing starts from the first day, and goes at about a year a second until it's paused" {
  tab = open_tab("/")
  tab.set_frame_rate(4)
  tab.click("Play the years")
  expect date_shown(tab) == "April 16, 1977"
  wait(2500ms)
  tab.click("Pause")
  paused_at = date_shown(tab)
  wait(2s)
  expect date_shown(tab) == paused_at and paused_at.ends_with("1979")
}

test "playing goes on from the day that's shown, and stops at today" {
  tab = open_tab("/")
  tab.set_frame_rate(4)
  tab.type("Date shown", "2025-06-01")
  tab.click("Play the years")
  expect date_shown(tab) == "June 1, 2025"
  wait(3s)
  expect date_shown(tab) == "March 1, 2027" and tab.is_visible("Play the years")
}

test "moving the slider takes over from playing" {
  tab = open_tab("/")
  tab.set_frame_rate(4)
  tab.click("Play the years")
  wait(1s)
  tab.type("Timeline", "{day_of(2001, 2, 3)}")
  wait(1s)
  expect date_shown(tab) == "February 3, 2001" and tab.value("Date shown") == "2001-02-03"
}

test "a date outside the club's history goes to the nearest day in it" {
  tab = open_tab("/")
  tab.type("Date shown", "1900-01-01")

  // The island follows the month and the day as they're typed, but not a year that's out of range.
  expect date_shown(tab) == "January 1, 2027"
  tab.press("enter")
  expect date_shown(tab) == "April 16, 1977" and tab.value("Date shown") == "1977-04-16"
}

// The choir had six members at most, so each is six pixels high. Founders are orange, others green.
test "the picture behind the slider counts the founders and the others" {
  tab = open_choir()
  wait(500ms)
  width = tab.bounding_box(css("#tide")).width
  for (years, founders, others) in [(0.5, 2, 0), (3.0, 1, 3), (4.5, 2, 2), (16.0, 0, 3)] {
    column =
      List.filled_by(6, i => tab.color_at(css("#tide"), width * years / 17.0, 45.0 - 6.0 * F64(i)))
    expect column.count(color => color.r > color.g) == founders
    expect column.count(color => color.g > color.r) == others
  }
}
