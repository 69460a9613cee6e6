// The roll as earlier versions of the page saved it. Each is upgraded to the next as it's read.
part of roll

// The roll as it was first saved, when a wide or invisible space made a name someone else's.
data RollV1 { people: Map<Text, Person> }

pub RollV1 is Json

// In the second version, so did another apostrophe or dash.
data RollV2 { people: Map<Text, Person> }

pub RollV2 is Json {
  version = 2
  fn upgrade(take old: RollV1) -> RollV2 { RollV2 { people: old.people } }
}

// The third had only full dates. A release that reads it would take a counted day for a known one.
type RollV3 { people: Map<Text, Person> }
  claim every key, person in @people { key == key_of(person.name) }

pub RollV3 is Json {
  version = 3
  fn upgrade(take old: RollV2) -> RollV3 { RollV3 { people: refiled(old).people } }
}

// Records that now have the same name become one person. A spell that overlaps one of that person's
// is kept under a starred name, for the secretary to sort out.
fn refiled(saved: RollV2) -> Roll {
  var members = Roll()
  for _, person in saved.people {
    for spell in person.spells {
      var name = tidy(person.name)
      loop {
        members.add(name, spell) catch _ {
          name += "*"
          continue
        }

        break
      }
    }
  }

  members
}
