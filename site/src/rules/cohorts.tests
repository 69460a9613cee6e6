import ./days { day_of }
import ./helpers { Entry, Season, roll_from, roll_of, season_days }

fn curve_in(cohort: Cohort) -> Curve { cohort.staying.curve else panic("nobody is left out") }

test "the layers share out everyone, and none runs past today" (entries: List<Entry>, now: Season) {
  history = History(roll_of(entries), none, now * season_days)
  cohorts = cohorts_of(history)
  all_stays = cohorts.flat_map(cohort => curve_in(cohort).stays)
  expect all_stays.size == history.people.count(it => it.first_joined() <= history.today)
  expect all_stays.count(it => not it.has_left)
    == history.people.count(it => it.is_member_on(history.today))
  expect cohorts.all(cohort => cohort.began + Int(curve_in(cohort).length) <= history.today)

  var member_days = 0
  for day in 0..history.today {
    member_days += history.people.count(it => it.is_member_on(day))
  }

  expect all_stays.sum(it => it.days) == member_days
}

// In each of these the curve has only Al, whose stay was 1,096 days.
test "whether a layer is half gone goes by all of its people, and when, by its curve" {
  (others, half_gone) = each(
    ("Bo,2000,?\nBo,2010,\nCy,2000,?\nCy,2010,", HalfGone.not_yet),
    ("Bo,2000,?\nBo,2010,", HalfGone.after(1096)),
    ("Bo,2000,?", HalfGone.after(1096)),
  )
  history = History(roll_from("Al,2000-07-01,2003-07-02\n{others}"), none, day_of(2027, 3, 1))
  expect staying_of(history, :founders).half_gone() == half_gone
}
