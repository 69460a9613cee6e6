import ../days { day_of }
import ../helpers { Truth, days_to_try, now, one_life, roll_from, roll_kept_of }

test "membership is in doubt from a rough date's first day until its last" {
  for (lines, from, until) in [
    ("Al,1980,", day_of(1980), day_of(1980, 12, 31)),
    ("Al,1970-01-01,May 1981", day_of(1981, 5, 1), day_of(1981, 5, 31)),
    ("Al,2027,", day_of(2027), now),
    ("Al,1981,1981-03-01", day_of(1981), day_of(1981, 2, 28)),
    ("Al,2000-01-01,?", day_of(2000, 1, 2), now),
    ("Al,2000-01-01,?\nAl,2010-01-01,2011-01-01", day_of(2000, 1, 2), day_of(2010)),
    ("Al,1982-01-01,1985\nAl,1985-03-01,1985-04-01", day_of(1985), day_of(1985, 3, 1)),
    ("Al,1982-01-01,1985-09-01\nAl,1985,", day_of(1985, 9, 1), day_of(1985, 12, 31)),
    ("Al,1982-01-01,2030-01-01", now, now),
  ] {
    people = evidence_in(History(roll_from(lines), none, now))
    for day in 0..=now { expect is_in_doubt(people, day) == (from <= day < until) }
  }
}

test "a day that's not in doubt is counted as it really was" (truths: List<Truth>) {
  life = one_life(truths)
  history = History(roll_kept_of([life]), none, now)
  people = evidence_in(history)
  expect not is_in_doubt(people, now)
  for day in days_to_try() + [now] {
    was_member = life.any(truth => truth.spell().covers(day))
    expect is_in_doubt(people, day) or history.people.any(it => it.is_member_on(day)) == was_member
  }
}
