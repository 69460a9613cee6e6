// Ways to make people for the rules' tests.
import ./person { Person, Spell }
import ./roll { Roll }

pub fn person_with(name: Str, spells: [Spell]) -> Person {
  var made = Person(name, spells[0])
  for spell in spells[1..] {
    made.add(spell) catch _ { panic("the spells overlap") }
  }

  made
}

// There are few names and few days, so that generated entries often tie, touch and overlap.
pub type Who = Int where 0 <= it <= 7
pub type Season = Int where 0 <= it <= 16
pub data Entry { who: Who, season: Season, extra_seasons: Season? }

pub const season_days = 90

pub fn Entry.name(self) -> Text { "Member {@who}" }

pub fn Entry.spell(self) -> Spell {
  joined = @season * season_days
  extra = @extra_seasons else return Spell { joined }
  Spell { joined, left: joined + (extra + 1) * season_days }
}

// Entries that the roll refuses are left out.
pub fn roll_of(entries: [Entry]) -> Roll {
  var made = Roll()
  for entry in entries {
    made.add(entry.name(), entry.spell()) catch _ { continue }
  }

  made
}
