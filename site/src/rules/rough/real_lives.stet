// What could really have happened, given the records. This is only for claims, and never runs.
import ../days { Day }
import ../person { Person, Spell }
import ../when { Leeway, far_off }
import ./evidence { Evidence }

// Whether these could be the real days of each of a person's spells, in whatever order they came.
pub spec fn could_be(real: [Spell], person: Person, today: Day) -> Bool {
  real.size == person.spells.size and are_apart(real) and every at, spell in real {
    dates = person.spells[at].dates()
    dates.could_mean(spell.joined, spell.left)
      and spell.joined <= today
      and (dates.left != :unknown or spell.has_ended_by(today))
  }
}

spec fn are_apart(real: [Spell]) -> Bool {
  every at, spell in real {
    every other_at, other in real {
      at == other_at or end_of(spell) <= other.joined or end_of(other) <= spell.joined
    }
  }
}

pub spec fn end_of(spell: Spell) -> Int { spell.left else far_off }

pub spec fn spell_is_within(real: Spell, leeway: Leeway) -> Bool {
  leeway.first_joining <= real.joined <= leeway.last_joining
    and leeway.first_leaving <= end_of(real) <= leeway.last_leaving
}

pub spec fn spells_are_within(real: [Spell], leeways: [Leeway]) -> Bool {
  real.size == leeways.size
    and are_apart(real)
    and every at, leeway in leeways { spell_is_within(real[at], leeway) }
}

// What's known of a person, beside the spells that they could really have had.
pub spec data Life { known: Evidence, real: List<Spell> }

pub spec fn Life.is_possible(self) -> Bool { spells_are_within(@real, @known.spells) }

pub spec fn Life.is_member_on(self, day: Day) -> Bool { @real.any(spell => spell.covers(day)) }

pub proof fn membership_is_bounded(life: Life, day: Day) {
  require life.is_possible()
  claim if life.known.is_sure_on(day) { life.is_member_on(day) }
  claim if life.is_member_on(day) { life.known.is_possible_on(day) }
}
