import ./person { Spell }
import ./roll { Roll }

test "no space or invisible mark makes a name someone else's" {
  var roll = Roll()
  roll.add("Ann Lee", Spell { joined: 10 })
  for code in 0..0x10000 {
    mark = Char.of(code) else continue
    if mark.is_space() {
      expect roll.find("{mark}Ann{mark}{mark}Lee{mark}") is not none
    } else if unicode.is_default_ignorable(mark) {
      expect roll.find("{mark} An{mark}n {mark} Lee{mark}") is not none
    } else {
      expect roll.find("Ann{mark} Lee") is none
    }
  }
}

test "the four apostrophes are one character, as are the four dashes, and no other is one of them" {
  alike = each("'’‘ʼ", "-‐‑–")
  var roll = Roll()
  roll.add("O{alike.chars.list()[each(0..4)]}Neil", Spell { joined: 10 })
  for code in 0..0x10000 {
    mark = Char.of(code) else continue
    expect (roll.find("o{mark}neil") is not none) == alike.contains("{mark}")
  }
}

expect key_of("İPEK") != key_of("ipek")

// Unicode folds the one letter ŉ to an apostrophe and an n.
expect key_of("ŉ") == key_of("ʼn")

expect key_of(tidy("a\u{feff}a")) == key_of("a\u{feff}a")
