import ./days { day_of }

const now = day_of(2020, 6, 1)

fn between(joined: Str, left: Str = "") -> Dates {
  Dates { joined: Date.parse(joined), left: Date.parse(left) }
}

fn enter_alone(name: Str, dates: Dates) {
  var members = Roll()
  enter(edit members, name, dates, now)
}

test "each mistake is named" {
  expect enter_alone(" \u{a0}", between("2000-01-01")) fails :no_name
  expect enter_alone("Ann", between("", "2000-01-01")) fails :no_joining_date
  expect enter_alone("Ann", between("0087-01-01")) fails :short_year
  expect enter_alone("Ann", between("1980-01-01", "0087-01-01")) fails :short_year
  expect enter_alone("Ann", between("2020-06-02")) fails :joins_in_future
  expect enter_alone("Ann", between("2000-01-01", "2000-01-01")) fails :leaves_too_soon
  enter_alone("Ann", between("2020-06-01", "2020-06-02"))
}

test "correcting a misspelled name joins two records into one person" {
  var members = Roll()
  enter(edit members, "Ann Lee", between("2000-01-01", "2005-01-01"), now)
  enter(edit members, "Anne Lee", between("2010-01-01"), now)
  misspelled = copy (members.find("Anne Lee") else panic("she's on the roll"))
  correct(edit members, misspelled, "Ann Lee", [between("2010-01-01")], now)
  expect members.by_seniority().map(it => (it.name, it.spells.size)) == [("Ann Lee", 2)]
}

// The claims name a person by their tidied name, but the page looks them up by what was typed.
test "someone is found by the name that they were entered under" (name: Text) {
  typed = each(name, " {name}\u{a0}\u{2003}{name}\t")
  if tidy(typed).is_empty() { return }
  var members = Roll()
  enter(edit members, typed, between("2000-01-01", "2005-02-03"), now)
  expect members.find(typed)?.spells == [Spell { joined: day_of(2000), left: day_of(2005, 2, 3) }]
}
