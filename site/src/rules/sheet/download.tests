import ../days { day_of }
import ../entry { enter }
import ../helpers { Entry, Truth, now, one_life, roll_kept_of, roll_of }
import ../names { tidy }
import ../person { Spell }
import ../roll { Roll }
import ../when { Dates }
import ../written_date { DateOrder }
import ./reading { read_afresh, read_sheet }

test "a download is one table of three columns" {
  var original = Club { name: "Oars, Old & New", founders_by: day_of(2000, 3, 1) }
  original.roll.add("Ann", Spell { joined: day_of(2000), left: day_of(2004) })
  expect sheet_of(original).split_text("\r\n").list() == [
    "\u{feff}Name,Joined,Left",
    `,Club name,"Oars, Old & New"`,
    ",Founders joined by,2000-03-01",
    "Ann,2000-01-01,2004-01-01",
    "",
  ]
}

test "a club reads back from its sheet" (
  entries: List<Entry>,
  odd_name: Text,
  club_name: Text,
  founders_by: Day?,
) {
  var members = roll_of(entries)
  enter(edit members, odd_name, Dates { joined: :day(0) }, now) catch _ { return }
  original = Club { name: tidy(club_name), founders_by, roll: members }
  reading = read_sheet(sheet_of(original), each(:day_first, :month_first), Roll(), now)
  expect reading.problems.is_empty() and reading.applied_to(Club {}) == original
}

test "a club with rough dates reads back from its sheet, and then adds nothing to itself" (
  drawn: List<List<Truth>>,
  order: DateOrder,
) {
  members = roll_kept_of(drawn.map(truths => one_life(truths)))
  text = sheet_of(Club { roll: members })
  expect read_sheet(text, order, Roll(), now).roll == members
  again = read_sheet(text, order, members, now)
  expect again.roll == members and again.problems.is_empty() and again.rejoining.is_empty()
  expect again.repeated == members.people.values().sum(member => member.spells.size)
}

test "awkward names survive the trip" {
  name = each(
    "=1+1",
    `Lee, Ann "Nan"`,
    "Name",
    "007",
    "'t Hooft",
    "'=1",
    "a;b;c;d",
    "a|b|c|d",
    "山田\u{3000}会",
    "Club name",
    "Founders joined by",
  )
  var original = Club { name, founders_by: each(day_of(0), day_of(87), day_of(9999, 12, 31)) }
  if each(true, false) { original.roll.add(tidy(name), Spell { joined: 0 }) }
  expect read_afresh(sheet_of(original)).applied_to(Club {}) == original
}

type Mark = Int where 0 <= it <= 11

fn punctuated(marks: [Mark]) -> Text {
  tidy(marks.map(at => "{Char(`",;|'=-+@ a1`[at])}").join(""))
}

test "names that are mostly punctuation survive the trip" (
  name: List<Mark>,
  members: List<List<Mark>>,
) {
  var original = Club { name: punctuated(name) }
  for member in members {
    enter(edit original.roll, punctuated(member), Dates { joined: :day(0) }, now) catch _ {
      continue
    }
  }

  reading = read_afresh(sheet_of(original))
  expect reading.problems.is_empty() and reading.applied_to(Club {}) == original
}
