// What the records settle about who was a member, whatever the real dates were.
import ../days { Day }
import ../history { History }
import ../person { Person, Spell }
import ../when { Leeway, far_off, long_ago }
import ./real_lives { could_be, spell_is_within, spells_are_within }

// All that one person's dates say, with none of the days that they count as.
pub data Evidence { is_founder: Bool, spells: List<Leeway> }

pub fn evidence_in(history: History) -> List<Evidence> {
  claim result.size == history.people.size

  // It allows for whatever each person's real spells were.
  claim every who, person in history.people {
    result[who].is_founder == history.is_founder(person) and every real: List<Spell> {
      if could_be(real, person, history.today) { spells_are_within(real, result[who].spells) }
    }
  }

  history.people.map(person => Evidence {
    is_founder: history.is_founder(person),
    spells: leeways_of(person, history.today),
  })
}

fn leeways_of(person: Person, today: Day) -> List<Leeway> {
  claim every real: List<Spell> {
    if could_be(real, person, today) { spells_are_within(real, result) }
  }

  alone = person.spells.map(spell => spell.dates().leeway(today))

  if not person.has_rough_dates() { return alone }
  List.filled_by(alone.size, at => among_the_others(alone, at))
}

// Spells don't overlap, so one that can't come after another has to end by the time that begins.
fn among_the_others(alone: [Leeway], at: Size) -> Leeway {
  require at < alone.size
  claim every real: List<Spell> {
    if spells_are_within(real, alone) { spell_is_within(real[at], result) }
  }

  var from = long_ago, to = far_off
  for other_at, other in alone {
    if other_at == at { continue }
    if not alone[at].may_precede(other) { from = max(from, other.first_leaving) }
    if not other.may_precede(alone[at]) { to = min(to, other.last_joining) }
  }

  alone[at].between(from, to)
}

pub fn Evidence.first_joining(self) -> Int {
  @spells.min_by(spell => spell.first_joining)?.first_joining else far_off
}

pub fn Evidence.first_leaving(self) -> Int {
  @spells.min_by(spell => spell.first_leaving)?.first_leaving else far_off
}

// Whether a spell that has no sure day must have had one of the days from `from` to `to`.
pub fn Evidence.came_between(self, from: Int, to: Int) -> Bool {
  @spells.any(spell => from < spell.first_leaving <= spell.last_joining <= to)
}

pub fn Evidence.is_sure_on(self, day: Int) -> Bool {
  @spells.any(spell => spell.last_joining <= day < spell.first_leaving)
}

pub fn Evidence.is_possible_on(self, day: Int) -> Bool {
  @spells.any(spell => spell.first_joining <= day < spell.last_leaving)
}

pub fn is_in_doubt(people: [Evidence], day: Int) -> Bool {
  people.any(person => person.is_possible_on(day) and not person.is_sure_on(day))
}
