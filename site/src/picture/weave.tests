import ../rules/days { day_of }
import ../rules/helpers { Entry, Season, roll_of, season_days }
import ../rules/sample { sample_club }

const stage = Extent { width: 1200.0, height: 500.0 }

fn expect_one_reed_each(history: History, day: Day) {
  weave = weave_on(history, day, stage, 100)
  for who, person in history.people {
    theirs = weave.reeds.filter(reed => reed.who == who)
    expect theirs.size <= 1
    expect theirs.any(reed => not reed.is_adrift) == person.is_member_on(day)
  }

  for reed in weave.reeds {
    expect 0.0 < reed.pose.x < stage.width and 0.0 < reed.pose.y < stage.height
    expect reed.pose.thickness > 0.0 and reed.pose.length > reed.pose.thickness
    expect reed.is_adrift == (reed.pose.y > weave.hull.at(0.0, 1.0).y)
  }
}

test "each member is woven in once, and only leavers are below" (
  entries: List<Entry>,
  now: Season,
) {
  expect_one_reed_each(History(roll_of(entries), none, 9999), now * season_days)
}

test "the same holds in a club whose layers take several rows" {
  history = History(sample_club().roll, none, day_of(2027))
  for year in 1977..=2027 { expect_one_reed_each(history, day_of(year)) }
}

test "newer layers lie on older ones" {
  weave = weave_on(History(sample_club().roll, none, day_of(2027)), day_of(1990), stage, 100)
  expect weave.bands[0].intake == :founders and weave.bands.last()?.intake == :year(1989)
  for i in 1..weave.bands.size { expect weave.bands[i].edge.y < weave.bands[i - 1].edge.y }
}
