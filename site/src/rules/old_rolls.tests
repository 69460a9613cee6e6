import ./helpers { Entry }

test "an old roll keeps every spell, however its names now collide" (entries: List<Entry>) {
  var people = Map<Text, Person>()
  for at, entry in entries {
    name = "O{["'", "’", "ʼ"][at % 3]}Neil{"\u{3000}".repeat(at + 1)}{entry.who % 2}"
    people[name] = Person(name, entry.spell())
  }

  spells = refiled(RollV2 { people }).by_seniority().flat_map(person => person.spells)
  expect spells.size == entries.size
  expect entries.all(entry => spells.has(entry.spell()))
}
