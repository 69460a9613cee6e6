import ../days { day_of }
import ../helpers { Truth, now, roll_from, roll_kept_of }
import ../history { History }
import ../person { Person }
import ../roll { Roll }
import ./evidence { evidence_in }

fn possible_founders_in(members: Roll) -> Size {
  count_possible_founders(evidence_in(History(members, none, now)), none)
}

// Tries every day, for someone who has one spell.
fn possible_joinings(person: Person) -> List<Int> {
  dates = person.spells[0].dates()
  List
    .filled_by(3 * 366, i => Int(day_of(1980)) + i)
    .filter(day => dates.joined.first() <= day <= dates.joined.last() and day < dates.left.last())
}

test "just those who could have joined as early as every founder may be founders" (
  truths: List<Truth>,
) {
  members = roll_kept_of(truths.map(truth => [truth]))
  history = History(members, none, now)
  founders = history.people.filter(it => history.is_founder(it)).map(possible_joinings)
  expect possible_founders_in(members) == history.people.count(
    it => not history.is_founder(it)
      and possible_joinings(it).any(day => founders.all(days => days.any(other => day <= other)))
  )
}

test "only a first joining counts, and it has to leave room for a return or for today" {
  for (lines, count) in [
    ("Ann,1980,1980\nAnn,1980-09-01,\nBo,1980-08-31,", 1),
    ("Ann,1980,1980\nAnn,1980-09-01,\nBo,1980-09-01,", 0),
    ("Ann,1980-03-01,\nBo,1980,1985\nBo,1990,", 1),
    ("Ann,1980-03-01,\nBo,1980-04-01,1980-05-01\nBo,1980,", 0),
    ("Ann,2027,\nBo,2027-03-01,", 1),
    ("", 0),
  ] {
    expect possible_founders_in(roll_from(lines)) == count
  }
}
