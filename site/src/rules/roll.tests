import ./helpers { Entry }
import ./person { Overlap }

test "a name that's typed differently is the same person rejoining" {
  var roll = Roll()
  roll.add("Zoë Adler", Spell { joined: 10, left: 20 })
  roll.add(" ZOË\u{a0} adler ", Spell { joined: 30 })
  expect roll.by_seniority().map(it => (it.name, it.spells.size)) == [("Zoë Adler", 2)]
}

test "someone who rejoins with a wide space in their name isn't doubled" {
  var roll = Roll()
  roll.add("山田 太郎", Spell { joined: 10, left: 20 })
  roll.add("山田\u{3000}太郎", Spell { joined: 30 })
  expect roll.by_seniority().map(it => (it.name, it.spells.size)) == [("山田 太郎", 2)]
}

test "nobody can join while they're a member" {
  var roll = Roll()
  roll.add("Ann", Spell { joined: 10 })
  expect roll.add("ann", Spell { joined: 15, left: 20 }) fails Overlap { name: "Ann", .. }
  expect roll.add("Ann", Spell { joined: 5, left: 11 }) fails Overlap { .. }
  roll.add("Ann", Spell { joined: 5, left: 10 })
}

test "the members on a day are the accepted entries that cover it" (entries: List<Entry>, day: u8) {
  var roll = Roll(), covering = 0
  for entry in entries {
    roll.add(entry.name(), entry.spell()) catch _ { continue }
    if entry.spell().covers(Int(day) * 10) { covering += 1 }
  }

  expect roll.by_seniority().count(it => it.is_member_on(Int(day) * 10)) == covering
}
