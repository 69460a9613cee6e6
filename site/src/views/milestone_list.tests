import test_tabs { css, wait }
import ../rules/club { Club }
import ../rules/days { day_of }
import ./fixtures { choir, open_choir, open_club }

with test_tabs

test "the founders' days are listed" {
  expect open_choir().texts(css(".milestones li")) == [
    "The first layer is laid March 1, 2010 2 founders begin the club.",
    "Founders become a minority October 1, 2011 2 founders to 3 later arrivals.",
    "The last founder leaves September 30, 2020 Farewell to Ann.",
    "Today March 1, 2027 3 still here, of 7 who ever joined.",
  ]
}

test "a day that hasn't come has no date and no mark" {
  tab = open_club(Club { ..choir(), founders_by: day_of(2011, 12, 31) })
  expect tab.texts(css(".milestones button:disabled")) == [
    "Founders become a minority Not so far 2 founders to 1 later arrival.",
    "The last founder leaves Not so far Still here: Di and Ed.",
  ]
  expect tab.count(css(".scrubber .moon")) == 2
}

test "a marked day is in its place on the timeline, and a click goes there" {
  tab = open_choir()
  (line, mark) =
    (tab.bounding_box(css("#tide")), tab.bounding_box(css(".scrubber .moon-last_founder")))
  expect (mark.x + mark.width / 2.0).is_near(line.x + line.width * 3866.0 / 6209.0, 1.0)
  tab.click(css("#go-to-last_founder"))
  expect tab.texts(css(".caption h2")) == ["September 30, 2020"]
  expect tab.texts(css(".occasion")) == ["The last founder leaves"]
}

test "playing lingers on a marked day, and then goes on" {
  tab = open_choir()
  tab.type("Date shown", "2011-06-01")
  tab.click("Play the years")
  wait(1500ms)
  expect tab.texts(css(".occasion")) == ["Founders become a minority"]
  wait(2s)
  expect tab.count(css(".occasion")) == 0 and tab.is_visible("Pause")
}
