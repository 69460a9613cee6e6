import ./helpers { Entry, Season, roll_of, season_days }

test "the layers share out everyone, and none runs past today" (entries: List<Entry>, now: Season) {
  history = History(roll_of(entries), none, now * season_days)
  cohorts = cohorts_of(history)
  all_stays = cohorts.flat_map(cohort => cohort.curve.stays)
  expect all_stays.size == history.people.count(it => it.first_joined() <= history.today)
  expect all_stays.count(it => not it.has_left)
    == history.people.count(it => it.is_member_on(history.today))
  expect cohorts.all(cohort => cohort.began + Int(cohort.curve.length) <= history.today)

  var member_days = 0
  for day in 0..history.today {
    member_days += history.people.count(it => it.is_member_on(day))
  }

  expect all_stays.sum(it => it.days) == member_days
}
