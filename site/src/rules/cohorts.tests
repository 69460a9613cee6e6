import ./days { day_of }
import ./helpers { Entry, Season, now, roll_from, roll_of, season_days }
import ./person { Spell }
import ./roll { Roll }

fn curve_in(cohort: Cohort) -> Curve { cohort.staying.curve else panic("nobody is left out") }

test "the layers share out everyone, and none runs past today" (entries: List<Entry>, at: Season) {
  history = History(roll_of(entries), none, at * season_days)
  cohorts = cohorts_of(history)
  all_stays = cohorts.flat_map(cohort => curve_in(cohort).stays)
  expect all_stays.size == history.people.count(it => it.first_joined() <= history.today)
  expect all_stays.count(it => not it.has_left)
    == history.people.count(it => it.is_member_on(history.today))
  expect cohorts.all(cohort => cohort.began + Int(curve_in(cohort).length) <= history.today)

  var member_days = 0
  for day in 0..history.today {
    member_days += history.people.count(it => it.is_member_on(day))
  }

  expect all_stays.sum(it => it.days) == member_days
}

// In each of these the curve has only Al, whose stay was 1,096 days.
test "whether a layer is half gone goes by all of its people, and when, by its curve" {
  (others, half_gone) = each(
    ("Bo,2000,?\nBo,2010,\nCy,2000,?\nCy,2010,", HalfGone.not_yet),
    ("Bo,2000,?\nBo,2010,", HalfGone.after(1096)),
    ("Bo,2000,?", HalfGone.after(1096)),
  )
  history = History(roll_from("Al,2000-07-01,2003-07-02\n{others}"), none, now)
  expect staying_of(history, :founders).half_gone() == half_gone
}

// A season is a year and a half here, so that the entries run from 1978 into four decades.
fn long_history(entries: [Entry], founders_by: Season?, at: Season) -> History {
  var members = Roll()
  for entry in entries {
    (joined, left) = (entry.spell().joined, entry.spell().left)
    spell = Spell { joined: stretched(joined), left: left.map(day => stretched(day)) }
    members.add(entry.name(), spell) catch _ { continue }
  }

  History(members, founders_by.map(it => stretched(it * season_days)), stretched(at * season_days))
}

fn stretched(day: Int) -> Day { day_of(1978) + day * 6 }

// This goes by the labels, in which a year and its decade have the same first three digits.
test "a decade is its years put together" (entries: List<Entry>, founders_by: Season?, at: Season) {
  history = long_history(entries, founders_by, at)
  years = cohorts_of(history)
  var expected = Map<Text, List<Cohort>>()
  for year in years {
    label = year.intake.label()
    expected.get_or_insert(if label == "Founders" { label } else { "{label[..3]}0s" }, [])
      .push(year)
  }

  decades = cohorts_of(history, grouping: :by_decade)
  expect decades.map(it => it.intake.label()) == expected.keys()
  expect decades.first() == years.first()
  expect decades.sum(it => it.staying.joined) == staying_of(history, none).joined
  for i, parts in expected.values() {
    expect decades[i].began == parts[0].began
    expect decades[i].regrouped(:by_year) == parts[0].intake
    expect parts.all(year => year.regrouped(:by_decade) == decades[i].intake)
    expect decades[i].staying == Staying {
      joined: parts.sum(it => it.staying.joined),
      here: parts.sum(it => it.staying.here),
      left_out: 0,
      curve: curve_of(parts.flat_map(it => curve_in(it).stays)),
    }
  }
}

test "a decade goes by the first joining's counted day" {
  (lines, label) = each(
    ("Bo,1979-12-31,", "1970s"),
    ("Bo,1980-01-01,", "1980s"),
    ("Bo,Dec 1989,", "1980s"),
    ("Bo,1990,", "1990s"),
    ("Bo,1999,2001\nBo,2010,", "1990s"),
  )
  history = History(roll_from("Al,1970-01-01,\n{lines}"), none, now)
  expect cohorts_of(history, grouping: :by_decade).map(it => it.intake.label())
    == ["Founders", label]
}
