// Everyone who has ever belonged to the club.
import json { Json }
import unicode
import ./days { Day }
import ./person { Person, Spell }
import ./when { Dates }

// Two names are the same person's if they differ only in capitals, spacing, invisible marks, or the
// kind of apostrophe or dash. The keys are saved, so a change here needs a new version of Roll.
pub fn key_of(name: Str) -> Text {
  visible = unicode.split_where(name, unicode.is_default_ignorable).join("")
  folded = unicode.name_key(tidy(visible))
  straight =
    unicode.split_where(folded, mark => mark is '\u{2018}' | '\u{2019}' | '\u{2bc}').join("'")
  unicode.split_where(straight, mark => mark is '\u{2010}' | '\u{2011}' | '\u{2013}').join("-")
}

// `unicode.words` would also split at a byte order mark, which `key_of` takes to be invisible.
pub fn tidy(name: Str) -> Text {
  parts = unicode.split_where(unicode.trim(name), letter => letter.is_space())
  parts.filter(part => not part.is_empty()).join(" ")
}

pub type Roll { pub readonly people: Map<Text, Person> }
  // Each person is filed under their own name, so nobody can be on the roll twice.
  claim every key, person in @people { key == key_of(person.name) }

pub Roll is Json {
  version = 4
  fn upgrade(take old: RollV3) -> Roll { Roll { people: old.people } }
}

pub fn Roll.new() -> Roll { Roll { people: Map() } }

pub fn Roll.find(self, name: Str) -> read Person? { @people.get(key_of(name)) }

// Someone who isn't on the roll has no spells.
pub spec fn Roll.spells_under(self, key: Str) -> [Spell] {
  if @people.get(key) is some(person) { person.spells } else { [] }
}

pub spec fn Roll.dates_under(self, key: Str) -> [Dates] {
  @spells_under(key).map(spell => spell.dates())
}

// Records a spell. If the name is already on the roll, it's that person who has rejoined.
pub fn Roll.add(edit self, name: Str, spell: Spell) {
  spec known = (old @people).get(key_of(name))
  claim fails == (known is some(person) and person.spells.any(other => other.overlaps(spell)))
  claim if fails { self == old self }
  claim if succeeds {
    @people.get(key_of(name)) is some(person) and person.spells.has(spell)
  }

  // Someone who rejoins keeps their earlier spells and the spelling of their name.
  claim if succeeds {
    is_permutation(@spells_under(key_of(name)), (old self).spells_under(key_of(name)) + [spell])
  }

  claim if known is some(person) { @people.get(key_of(name))?.name == person.name }
  claim if known is not none { @people.size == old @people.size }

  // Nobody else is changed, lost or added.
  claim every key, person in old @people { key == key_of(name) or @people.get(key) == person }
  claim every key, _ in @people { key == key_of(name) or (old @people).has(key) }

  key = key_of(name)
  if edit @people.get(key) is some(person) {
    person.add(spell)
  } else {
    @people[key] = Person(name, spell)
  }
}

// This is `add` for a spell that a secretary has entered, whose dates may be rough.
pub fn Roll.fit_in(edit self, name: Str, spell: Spell, today: Day) {
  claim if succeeds {
    is_permutation(
      @dates_under(key_of(name)),
      (old self).dates_under(key_of(name)) + [spell.dates()],
    )
  }

  if edit @people.get(key_of(name)) is some(person)
      and (person.has_rough_dates() or spell.dates().are_rough()) {
    person.fit_in(spell, today)
  } else {
    @add(name, spell)
  }
}

pub fn Roll.remove(edit self, name: Str) {
  claim not @people.has(key_of(name))
  claim every key, person in old @people { key == key_of(name) or @people.get(key) == person }
  claim every key, _ in @people { (old @people).has(key) }

  _ = @people.swap_remove(key_of(name))
}

pub fn Roll.by_seniority(self) -> List<Person> { in_order_of_joining(@people.values()) }

pub fn in_order_of_joining(people: [Person]) -> List<Person> {
  claim is_permutation(result, people)
  claim every i in 1..result.size { result[i - 1].first_joined() <= result[i].first_joined() }

  people.sorted_by(person => (person.first_joined(), person.name[..]))
}

// Returns the names of those who have more than one spell, and have gained one since `earlier`.
pub fn Roll.rejoined_since(self, earlier: Roll) -> List<Text> {
  claim every key, person in @people {
    result.has(person.name)
      == (person.spells.size > 1
        and person.spells.any(spell => not earlier.dates_under(key).has(spell.dates())))
  }

  var names = List<Text>()
  for key, person in @people {
    known = earlier.people.get(key)?.dates() else []
    if person.spells.size > 1 and person.spells.any(spell => not known.has(spell.dates())) {
      names.push(person.name)
    }
  }

  names
}

// The roll as it was first saved, when a wide or invisible space made a name someone else's.
data RollV1 { people: Map<Text, Person> }

pub RollV1 is Json

// In the second version, so did another apostrophe or dash.
data RollV2 { people: Map<Text, Person> }

pub RollV2 is Json {
  version = 2
  fn upgrade(take old: RollV1) -> RollV2 { RollV2 { people: old.people } }
}

// The third had only full dates. A release that reads it would take a counted day for a known one.
type RollV3 { people: Map<Text, Person> }
  claim every key, person in @people { key == key_of(person.name) }

pub RollV3 is Json {
  version = 3
  fn upgrade(take old: RollV2) -> RollV3 { RollV3 { people: refiled(old).people } }
}

// Records that now have the same name become one person. A spell that overlaps one of that person's
// is kept under a starred name, for the secretary to sort out.
fn refiled(saved: RollV2) -> Roll {
  var members = Roll()
  for _, person in saved.people {
    for spell in person.spells {
      var name = tidy(person.name)
      loop {
        members.add(name, spell) catch _ {
          name += "*"
          continue
        }

        break
      }
    }
  }

  members
}
