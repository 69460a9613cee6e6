import ./helpers { Entry }
import ./person { Overlap }

test "a name that's typed differently is the same person rejoining" {
  var roll = Roll()
  roll.add("Zoë Adler", Spell { joined: 10, left: 20 })
  roll.add(" ZOË\u{a0} adler ", Spell { joined: 30 })
  expect roll.by_seniority().map(it => (it.name, it.spells.size)) == [("Zoë Adler", 2)]
}

test "someone who rejoins with a wide space in their name isn't doubled" {
  var roll = Roll()
  roll.add("山田 太郎", Spell { joined: 10, left: 20 })
  roll.add("山田\u{3000}太郎", Spell { joined: 30 })
  expect roll.by_seniority().map(it => (it.name, it.spells.size)) == [("山田 太郎", 2)]
}

test "no space or invisible mark makes a name someone else's" {
  var roll = Roll()
  roll.add("Ann Lee", Spell { joined: 10 })
  for code in 0..0x10000 {
    mark = Char.of(code) else continue
    if mark.is_space() {
      expect roll.find("{mark}Ann{mark}{mark}Lee{mark}") is not none
    } else if unicode.is_default_ignorable(mark) {
      expect roll.find("{mark} An{mark}n {mark} Lee{mark}") is not none
    } else {
      expect roll.find("Ann{mark} Lee") is none
    }
  }
}

test "the four apostrophes are one character, as are the four dashes, and no other is one of them" {
  alike = each("'’‘ʼ", "-‐‑–")
  var roll = Roll()
  roll.add("O{alike.chars.list()[each(0..4)]}Neil", Spell { joined: 10 })
  for code in 0..0x10000 {
    mark = Char.of(code) else continue
    expect (roll.find("o{mark}neil") is not none) == alike.contains("{mark}")
  }
}

expect key_of("İPEK") != key_of("ipek")

// Unicode folds the one letter ŉ to an apostrophe and an n.
expect key_of("ŉ") == key_of("ʼn")

test "nobody can join while they're a member" {
  var roll = Roll()
  roll.add("Ann", Spell { joined: 10 })
  expect roll.add("ann", Spell { joined: 15, left: 20 }) fails Overlap { name: "Ann", .. }
  expect roll.add("Ann", Spell { joined: 5, left: 11 }) fails Overlap { .. }
  roll.add("Ann", Spell { joined: 5, left: 10 })
}

test "the members on a day are the accepted entries that cover it" (entries: List<Entry>, day: u8) {
  var roll = Roll(), covering = 0
  for entry in entries {
    roll.add(entry.name(), entry.spell()) catch _ { continue }
    if entry.spell().covers(Int(day) * 10) { covering += 1 }
  }

  expect roll.by_seniority().count(it => it.is_member_on(Int(day) * 10)) == covering
}

test "an old roll keeps every spell, however its names now collide" (entries: List<Entry>) {
  var people = Map<Text, Person>()
  for at, entry in entries {
    name = "O{["'", "’", "ʼ"][at % 3]}Neil{"\u{3000}".repeat(at + 1)}{entry.who % 2}"
    people[name] = Person(name, entry.spell())
  }

  spells = refiled(RollV2 { people }).by_seniority().flat_map(person => person.spells)
  expect spells.size == entries.size
  expect entries.all(entry => spells.has(entry.spell()))
}

expect key_of(tidy("a\u{feff}a")) == key_of("a\u{feff}a")
