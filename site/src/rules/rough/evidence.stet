// What the records settle about who was a member, whatever the real dates were.
import ../days { Day }
import ../history { History }
import ../person { Person, Spell }
import ../when { Leeway, far_off, long_ago }

// All that one person's dates say, with none of the days that they count as.
pub data Evidence { is_founder: Bool, spells: List<Leeway> }

pub fn evidence_in(history: History) -> List<Evidence> {
  claim result.size == history.people.size

  // It allows for whatever each person's real spells were.
  claim every who, person in history.people {
    result[who].is_founder == history.is_founder(person) and every real: List<Spell> {
      if could_be(real, person, history.today) { allow(result[who].spells, real) }
    }
  }

  history.people.map(person => Evidence {
    is_founder: history.is_founder(person),
    spells: leeways_of(person, history.today),
  })
}

// Whether these could be the real days of each of a person's spells, in whatever order they came.
spec fn could_be(real: [Spell], person: Person, today: Day) -> Bool {
  real.size == person.spells.size and are_apart(real) and every at, spell in real {
    dates = person.spells[at].dates()
    dates.could_mean(spell.joined, spell.left)
      and spell.joined <= today
      and (dates.left != :unknown or spell.has_ended_by(today))
  }
}

pub spec fn are_apart(real: [Spell]) -> Bool {
  every at, spell in real {
    every other_at, other in real {
      at == other_at or end_of(spell) <= other.joined or end_of(other) <= spell.joined
    }
  }
}

pub spec fn end_of(spell: Spell) -> Int { spell.left else far_off }

pub spec fn allows(leeway: Leeway, real: Spell) -> Bool {
  leeway.first_joining <= real.joined <= leeway.last_joining
    and leeway.first_leaving <= end_of(real) <= leeway.last_leaving
}

pub spec fn allow(leeways: [Leeway], real: [Spell]) -> Bool {
  real.size == leeways.size
    and are_apart(real)
    and every at, leeway in leeways { allows(leeway, real[at]) }
}

fn leeways_of(person: Person, today: Day) -> List<Leeway> {
  claim every real: List<Spell> {
    if could_be(real, person, today) { allow(result, real) }
  }

  alone = person.spells.map(spell => spell.dates().leeway(today))

  if not person.has_rough_dates() { return alone }
  List.filled_by(alone.size, at => among_the_others(alone, at))
}

// Spells don't overlap, so one that can't come after another has to end by the time that begins.
fn among_the_others(alone: [Leeway], at: Size) -> Leeway {
  require at < alone.size
  claim every real: List<Spell> {
    if allow(alone, real) { allows(result, real[at]) }
  }

  var from = long_ago, to = far_off
  for other_at, other in alone {
    if other_at == at { continue }
    if not alone[at].may_precede(other) { from = max(from, other.first_leaving) }
    if not other.may_precede(alone[at]) { to = min(to, other.last_joining) }
  }

  alone[at].between(from, to)
}

pub fn Evidence.first_joining(self) -> Int {
  @spells.min_by(spell => spell.first_joining)?.first_joining else far_off
}

pub fn Evidence.first_leaving(self) -> Int {
  @spells.min_by(spell => spell.first_leaving)?.first_leaving else far_off
}

// Whether a spell that has no sure day must have had one of the days from `from` to `to`.
pub fn Evidence.came_between(self, from: Int, to: Int) -> Bool {
  @spells.any(spell => from < spell.first_leaving <= spell.last_joining <= to)
}

pub fn Evidence.is_sure_on(self, day: Int) -> Bool {
  @spells.any(spell => spell.last_joining <= day < spell.first_leaving)
}

pub fn Evidence.is_possible_on(self, day: Int) -> Bool {
  @spells.any(spell => spell.first_joining <= day < spell.last_leaving)
}

pub fn is_in_doubt(people: [Evidence], day: Int) -> Bool {
  people.any(person => person.is_possible_on(day) and not person.is_sure_on(day))
}

// What's known of a person, beside the spells that they could really have had.
pub spec data Life { known: Evidence, real: List<Spell> }

pub spec fn Life.is_possible(self) -> Bool { allow(@known.spells, @real) }

pub spec fn Life.is_member_on(self, day: Day) -> Bool { @real.any(spell => spell.covers(day)) }

pub proof fn membership_is_bounded(life: Life, day: Day) {
  require life.is_possible()
  claim if life.known.is_sure_on(day) { life.is_member_on(day) }
  claim if life.is_member_on(day) { life.known.is_possible_on(day) }
}

// Counts the others whose dates allow that they joined no later than every founder.
pub fn possible_founders(people: [Evidence]) -> Size {
  latest = last_day_for_founding(people)
  people.count(person => not person.is_founder and person.first_joining() <= latest)
}

// At least one founder had joined by this day.
fn last_day_for_founding(people: [Evidence]) -> Int {
  claim result == far_off
    or people.any(it => it.is_founder and it.spells.any(spell => spell.last_joining == result))

  var latest = far_off
  for person in people {
    if not person.is_founder { continue }
    for spell in person.spells { latest = min(latest, spell.last_joining) }
  }

  latest
}

// Whatever the real dates were, anyone else who joined as early as the founders is counted.
pub proof fn no_founder_is_missed(club: [Life], people: [Evidence]) {
  require people == club.map(life => life.known) and club.all(life => life.is_possible())
  claim club.count(life => not life.known.is_founder and life.joined_first_in(club))
    <= possible_founders(people)

  latest = last_day_for_founding(people)
  prove latest == far_off
    or club.any(life => life.known.is_founder and life.real.any(spell => spell.joined <= latest))
  prove every life in club {
    not life.joined_first_in(club) or life.real.any(spell => spell.joined <= latest)
  }
}

spec fn Life.joined_first_in(self, club: [Life]) -> Bool {
  @real.any(
    spell => club.all(
      other => not other.known.is_founder or other.real.all(it => spell.joined <= it.joined)
    )
  )
}
