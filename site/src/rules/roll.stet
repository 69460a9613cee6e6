// Everyone who has ever belonged to the club.
import json { Json }
import ./days { Day }
import ./names { key_of, tidy }
import ./person { Person, Spell }
import ./rough/counted_days { can_be_counted, counted_alone }
import ./when { Dates }

part old_rolls

pub type Roll { pub readonly people: Map<Text, Person> }
  // Each person is filed under their own name, so nobody can be on the roll twice.
  claim every key, person in @people { key == key_of(person.name) }

pub Roll is Json {
  version = 4
  fn upgrade(take old: RollV3) -> Roll { Roll { people: old.people } }
}

pub fn Roll.new() -> Roll { Roll { people: Map() } }

pub fn Roll.find(self, name: Str) -> read Person? { @people.get(key_of(name)) }

// Someone who isn't on the roll has no spells.
pub spec fn Roll.spells_under(self, key: Str) -> [Spell] {
  if @people.get(key) is some(person) { person.spells } else { [] }
}

pub spec fn Roll.dates_under(self, key: Str) -> [Dates] {
  @spells_under(key).map(spell => spell.dates())
}

// Records a spell whose days are settled, and moves no other. If the name is already on the roll,
// it's that person who has rejoined.
pub fn Roll.add(edit self, name: Str, spell: Spell) {
  spec known = (old @people).get(key_of(name))
  claim fails == (known is some(person) and person.spells.any(other => other.overlaps(spell)))
  claim if fails { self == old self }

  // Someone who rejoins keeps their earlier spells and the spelling of their name.
  claim if succeeds {
    is_permutation(@spells_under(key_of(name)), (old self).spells_under(key_of(name)) + [spell])
  }

  claim if known is some(person) { @people.get(key_of(name))?.name == person.name }
  claim if known is not none { @people.size == old @people.size }

  // Nobody else is changed, lost or added.
  claim every key, person in old @people { key == key_of(name) or @people.get(key) == person }
  claim every key, _ in @people { key == key_of(name) or (old @people).has(key) }

  key = key_of(name)
  if edit @people.get(key) is some(person) {
    person.add(spell)
  } else {
    @people[key] = Person(name, spell)
  }
}

// Records dates as a secretary gave them, and settles which days they count as.
pub fn Roll.fit_in(edit self, name: Str, dates: Dates, today: Day) {
  proved require can_be_counted(dates, today)
  claim if succeeds {
    is_permutation(@dates_under(key_of(name)), (old self).dates_under(key_of(name)) + [dates])
  }

  // Only rough dates can move to make room for each other. Without any, a recount would give the
  // same spells as `add`, which is quicker, and is proved to refuse nothing but an overlap.
  if edit @people.get(key_of(name)) is some(person)
      and (person.has_rough_dates() or dates.are_rough()) {
    prove person.dates() == (old self).dates_under(key_of(name))
    person.recount_with(dates, today)
    spec recounted = person.dates()
    prove @dates_under(key_of(name)) == recounted
  } else {
    spell = counted_alone(dates, today)
    @add(name, spell)
    spec (earlier, now) = ((old self).spells_under(key_of(name)), @spells_under(key_of(name)))
    proof permutation_map(now, earlier + [spell], it => it.dates())
    proof map_join(earlier, [spell], it => it.dates())
  }
}

pub fn Roll.remove(edit self, name: Str) {
  claim not @people.has(key_of(name))
  claim every key, person in old @people { key == key_of(name) or @people.get(key) == person }
  claim every key, _ in @people { (old @people).has(key) }

  _ = @people.swap_remove(key_of(name))
}

pub fn Roll.by_seniority(self) -> List<Person> { in_order_of_joining(@people.values()) }

pub fn in_order_of_joining(people: [Person]) -> List<Person> {
  claim is_permutation(result, people)
  claim every i in 1..result.size { result[i - 1].first_joined() <= result[i].first_joined() }

  people.sorted_by(person => (person.first_joined(), person.name[..]))
}

// Returns the names of those who have more than one spell, and have gained one since `earlier`.
pub fn Roll.rejoined_since(self, earlier: Roll) -> List<Text> {
  claim every key, person in @people {
    result.has(person.name)
      == (person.spells.size > 1
        and person.spells.any(spell => not earlier.dates_under(key).has(spell.dates())))
  }

  var names = List<Text>()
  for key, person in @people {
    known = earlier.people.get(key)?.dates() else []
    if person.spells.size > 1 and person.spells.any(spell => not known.has(spell.dates())) {
      names.push(person.name)
    }
  }

  names
}
