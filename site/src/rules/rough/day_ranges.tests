import ../days { day_of }
import ../founders { last_founder_day, minority_day }
import ../helpers {
  Entry, Pick, Season, Truth, now, one_life, picked, roll_from, roll_kept_of, roll_of, season_days,
}
import ../history { History }
import ../person { Spell }
import ../when { Dates }
import ./evidence { evidence_in, is_in_doubt }

// The founding, the minority day and the last founder's leaving. One that hasn't come is far off.
fn ranges_in(history: History) -> List<DayRange> {
  (people, today) = (evidence_in(history), history.today)
  [
    founding_range(people, today),
    minority_range(people, today),
    last_founder_range(people, today),
  ].map(it => DayRange {
    first: if it.first > today { far_off } else { it.first },
    last: if it.last > today { far_off } else { it.last },
  })
}

fn ranges_of(lines: Str) -> List<DayRange> { ranges_in(History(roll_from(lines), none, now)) }

fn on(day: Int) -> DayRange { DayRange { first: day, last: day } }

test "with full dates, each day is fixed as it's counted" (
  entries: List<Entry>,
  at: Season,
  by: Season?,
) {
  history = History(roll_of(entries), by.map(it => Day(it * season_days)), at * season_days)
  days = [history.first_day(), minority_day(history), last_founder_day(history)]
  expect ranges_in(history) == days.map(day => on(day else far_off))
}

test "the founders are taken to have joined before anyone else" {
  expect ranges_of("Ann,1980-03-01,\nBo,1980,")[0] == on(day_of(1980, 3, 1))
  expect ranges_of("Ann,1980,\nBo,1980-09-01,")[..2]
    == [DayRange { first: day_of(1980), last: day_of(1980, 8, 31) }, on(far_off)]
}

test "someone who came and went within a year can still be sure to have tipped the balance" {
  lines = "Ann,1980-01-01,\nBo,1985-01-01,\nCy,1990,{each("1990", "?")}\nDi,1995,"
  range = ranges_of(lines)[1]
  expect range.first == day_of(1990) and day_of(1990, 12, 30) <= range.last < day_of(1991)
}

// The rest of this is a slow model, in which a club's days are known.
data Member { is_founder: Bool, spells: List<Spell> }

fn Member.is_here_on(self, day: Int) -> Bool { @spells.any(spell => spell.covers(day)) }

fn Member.joined(self) -> Int { @spells.map(spell => Int(spell.joined)).min() else far_off }

fn Member.left(self) -> Int {
  @spells.map(spell => Int(spell.left else far_off)).max() else far_off
}

fn founders_came_first(club: [Member]) -> Bool {
  club.all(a => club.all(b => not a.is_founder or b.is_founder or a.joined() < b.joined()))
}

fn real_days(club: [Member]) -> List<Int> {
  changes = club.flat_map(it => it.spells.flat_map(spell => [spell.joined, spell.left else now]))
  minority = changes.filter(day => {
    here = club.filter(it => it.is_here_on(day))
    2 * here.count(it => it.is_founder) < here.size
  })

  founders = club.filter(it => it.is_founder)
  [
    founders.map(it => it.joined()).min() else now,
    minority.map(day => Int(day)).min() else far_off,
    founders.map(it => it.left()).max() else far_off,
  ]
}

fn is_founder(history: History, who: Int) -> Bool {
  history.people.any(person => person.name == "Member {who}" and history.is_founder(person))
}

test "whatever the real dates were, each day is in its range, and a farewell is to the last" (
  drawn: List<(Truth, Truth?, Truth?)>,
  founders_by: Pick?,
) {
  lives =
    drawn.map(((first, second, third)) => one_life([first, second, third].filter_map(it => it)))
  for size in 1..=min(lives.size, 8) {
    history = History(roll_kept_of(lives[..size]), founders_by.map(it => picked(it)), now)
    club = List.filled_by(size, who => Member {
      is_founder: is_founder(history, who),
      spells: lives[who].map(truth => truth.spell()),
    })

    if not founders_came_first(club) { continue }
    (ranges, days) = (ranges_in(history), real_days(club))
    for at, day in days { expect ranges[at].first <= day <= ranges[at].last }

    if is_last_founder_known(evidence_in(history), now)
        and last_founder_day(history) is some(left) {
      for who, member in club {
        is_named = history.people.any(it => it.name == "Member {who}" and it.is_member_on(left - 1))
        expect not member.is_founder or is_named == (member.left() == days[2])
      }
    }
  }
}

// The days on which it could matter that a spell began or ended.
fn edges_in(given: [Dates]) -> List<Day> {
  bounds =
    given.flat_map(it => [it.joined.first(), it.joined.last(), it.left.first(), it.left.last()])
  days =
    bounds.flat_map(day => [day - 2, day - 1, day, day + 1, day + 2]).filter(day => 0 < day < now)
  Set.of(days.map(day => Day(day)) + [now]).keys()
}

fn spells_meant_by(dates: Dates, days: [Day]) -> List<Spell> {
  leavings: List<Day?> = days.map(day => some(day)) + [none]
  days.flat_map(
    joined => leavings
      .filter(left => joined < (left else far_off) and dates.could_mean(joined, left))
      .map(left => Spell { joined, left })
  )
}

test "in a club of two, each range is no wider than the real days could be" (a: Truth, b: Truth) {
  set_time_limit(3m)
  history = History(roll_kept_of([[a], [b]]), none, now)
  (days, are_founders) =
    (edges_in([a.dates(), b.dates()]), [0, 1].map(who => is_founder(history, who)))
  var widest = List.filled(3, DayRange { first: far_off, last: long_ago })
  others = spells_meant_by(b.dates(), days)
  for first in spells_meant_by(a.dates(), days) {
    for second in others {
      club = [
        Member { is_founder: are_founders[0], spells: [first] },
        Member { is_founder: are_founders[1], spells: [second] },
      ]
      if not founders_came_first(club) { continue }
      for at, day in real_days(club) {
        widest[at] = DayRange { first: min(widest[at].first, day), last: max(widest[at].last, day) }
      }
    }
  }

  expect ranges_in(history) == widest
}
