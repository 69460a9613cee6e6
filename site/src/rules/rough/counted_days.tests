import ../days { day_of }
import ../helpers { Truth, dates_of, now, one_life }

// Each of the rows is a joining, a comma and a leaving.
fn days_of(rows: [Str], today: Day = now) -> List<Text>? {
  given = rows.map(row => dates_of(row.cut(',').0, row.cut(',').1 else ""))
  expect counted(given.reversed(), today) == counted(given, today)
  (try counted(given, today)).map(
    spell => "{date_of(spell.joined)},{spell.left.map(day => "{date_of(day)}") else ""}"
  )
}

test "a rough date counts as its middle, unless the leaving or today would come too soon" {
  for (row, days) in [
    ("1980,1985", "1980-07-01,1985-07-01"),
    ("May 1981,", "1981-05-15,"),
    ("1990,Feb 2027", "1990-07-01,2027-02-15"),
    ("1980,1980", "1980-07-01,1980-12-31"),
    ("May 1981,May 1981", "1981-05-15,1981-05-31"),
    ("1981-07-01,1981", "1981-07-01,1981-12-31"),
    ("1981-06-30,1981", "1981-06-30,1981-07-01"),
    ("1981,1981-03-01", "1981-01-01,1981-03-01"),
    ("1981,1981-07-01", "1981-01-01,1981-07-01"),
    ("1981,Feb 1981", "1981-01-01,1981-02-28"),
    ("2027,", "2027-01-01,"),
    ("March 2027,2027-12-31", "2027-03-01,2027-12-31"),
    ("2000-01-01,?", "2000-01-01,2001-01-01"),
    ("2000-12-31,?", "2000-12-31,2001-01-01"),
    ("2026,?", "2026-07-01,2027-01-01"),
  ] {
    expect days_of([row]) == [days]
  }
}

test "this year's joining counts as July 1 once that has come" {
  expect days_of(["2027,"], today: day_of(2027, 6, 30)) == ["2027-01-01,"]
  expect days_of(["2027,"], today: day_of(2027, 7, 1)) == ["2027-07-01,"]
}

test "a rough leaving or return moves just far enough" {
  for (first, second, days) in [
    ("1982,1985", "1985-03-01,", "1982-07-01,1985-03-01 1985-03-01,"),
    ("1982,1985", "1985,", "1982-07-01,1985-07-01 1985-07-01,"),
    ("1982,1985-09-01", "1985,", "1982-07-01,1985-09-01 1985-09-01,"),
    ("1982,1985", "March 1985,", "1982-07-01,1985-03-15 1985-03-15,"),
    ("1982,Sep 1985", "1985,", "1982-07-01,1985-09-15 1985-09-15,"),
    ("1985,1985", "1985,", "1985-07-01,1985-12-31 1985-12-31,"),
    ("1982,1985-09-20", "1985,Sep 1985", "1982-07-01,1985-09-20 1985-09-20,1985-09-30"),
    ("1982,2027-02-10", "2027,", "1982-07-01,2027-02-10 2027-02-10,"),
    ("1985-08-01,1985-10-01", "1985,1990", "1985-08-01,1985-10-01 1985-10-01,1990-07-01"),
    ("1985,1985", "1985-03-01,", "1985-01-01,1985-03-01 1985-03-01,"),
    ("1985,?", "1985-09-01,", "1985-07-01,1985-09-01 1985-09-01,"),
    ("1985-02-01,?", "1985,", "1985-02-01,1985-07-01 1985-07-01,"),
    ("1985,?", "2010,", "1985-07-01,1986-01-01 2010-07-01,"),
  ] {
    expect days_of([first, second])?.join(" ") == days
  }
}

test "a year whose spells need another order moves nothing in any other year" {
  expect days_of(["1980-03-01,1980-04-01", "1980,1980", "1985,1985", "1985-03-01,"]) == [
    "1980-03-01,1980-04-01",
    "1980-07-01,1980-12-31",
    "1985-01-01,1985-03-01",
    "1985-03-01,",
  ]
}

test "dates that no real days could fit aren't counted" {
  expect days_of([each("1990,1989", "1990-12-31,1990", "?,1990", ",1990")]) is none
  expect days_of(["1980,1990", each("1985,", "1985,?", "1970,1981")]) is none
  expect days_of(["1980,2027-06-01", "2027,"]) is none
  expect days_of(["1975,1980-06-01", "1980-06-01,", "1980,1980"]) is none
}

test "whatever really happened can be counted, in any order" (truths: List<Truth>) {
  given = one_life(truths).map(truth => truth.dates())
  spells = counted(given, now) else panic("real days fit these dates")
  expect counted(given.reversed(), now) == spells
  expect counted(spells.map(spell => spell.dates()), now) == spells
}

test "a spell has the days that it would have alone, if no two then overlap" (truths: List<Truth>) {
  var alone = List<Spell>()
  for truth in truths {
    spell = counted_alone(truth.dates(), now)
    if alone.all(other => not other.overlaps(spell)) { alone.push(spell) }
  }

  expect counted(alone.map(spell => spell.dates()), now) == alone.sorted_by(spell => spell.joined)
}
