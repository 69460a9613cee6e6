// The days that a person's rough dates count as, which the reeds, layers and stays go by.
import time
import ../days { Day, date_of }
import ../person { Spell }
import ../when { Dates, Leeway, When, far_off, long_ago }

// Returns a spell for each of one person's dates, or none if no real days could fit them all.
pub fn counted(given: [Dates], today: Day) -> List<Spell>? {
  claim if result is some(spells) {
    is_permutation(spells.map(spell => spell.dates()), given) and are_in_order(spells)
  }

  // Nobody is still here in a spell whose leaving is unknown, once the day of joining is past.
  claim if result is some(spells) { spells.all(spell => is_over_if_unknown(spell, today)) }

  if given.any(dates => dates.joined is :blank | :unknown) { return none }
  settled(in_order(given, today), today)
}

// This is how someone's only spell would count.
pub fn counted_alone(dates: Dates, today: Day) -> Spell {
  proved require can_be_counted(dates, today)
  claim result.dates() == dates

  spell_within(dates, dates.leeway(today), far_off, today)
}

pub spec fn can_be_counted(dates: Dates, today: Day) -> Bool {
  dates.joined is not :blank | :unknown and dates.leeway(today).has_room()
}

pub spec fn are_in_order(spells: [Spell]) -> Bool {
  every later in 0..spells.size {
    every earlier in 0..later { spells[earlier].has_ended_by(spells[later].joined) }
  }
}

pub spec fn is_over_if_unknown(spell: Spell, today: Day) -> Bool {
  spell.dates().left != :unknown
    or spell.dates().joined.first() >= today
    or spell.has_ended_by(today)
}

// The days of joining and leaving that dates count as, unless another spell is in the way.
fn usual_days(dates: Dates, today: Day) -> (Int, Int) {
  var joined = dates.joined.middle(), left = dates.left.middle()
  if dates.left == :unknown { left = When.year(joining_year(dates)).last() + 1 }
  if left <= joined { left = dates.left.last() }
  if left <= joined or joined > today { joined = dates.joined.first() }
  (joined, left)
}

fn joining_year(dates: Dates) -> time.Year { date_of(Day(dates.joined.first())).year }

// Ties are broken by the dates themselves, so the order that they were entered in never matters.
fn usual_place(dates: Dates, today: Day) -> (Int, Int, Int, Int) {
  (joined, left) = usual_days(dates, today)
  (joined, left, dates.joined.first(), dates.left.first())
}

// Spells that began in one year go by their usual days, unless they can only fit another way.
fn in_order(given: [Dates], today: Day) -> List<Dates> {
  claim is_permutation(result, given)

  usual = given.sorted_by(dates => usual_place(dates, today))
  if leeways_in_turn(usual, today) is not none { return usual }

  starts = packed_starts(usual, today)
  var order = usual.sorted_by(dates => starts.get(dates) else panic("every spell is packed"))
  if leeways_in_turn(order, today) is none { return order }

  // Packing reorders every year, though only one may have needed it. So each year goes back to its
  // usual order, if the spells then still fit.
  for year in Set.of(usual.map(dates => joining_year(dates))) {
    trial = with_usual_order_in(year, order, today)
    if leeways_in_turn(trial, today) is not none { order = trial }
  }

  order
}

fn with_usual_order_in(year: time.Year, order: [Dates], today: Day) -> List<Dates> {
  // The sort is stable, so the spells of any other year stay as they are if they all tie.
  tie = (0, 0, 0, 0)
  order.sorted_by(dates => {
    began_in = joining_year(dates)
    (began_in, if began_in == year { usual_place(dates, today) } else { tie })
  })
}

// Makes each spell as short and as early as it can be, and where there's a choice, takes the one
// that can wait least. That finds an order that fits whenever there is one.
fn packed_starts(given: [Dates], today: Day) -> Map<Dates, Int> {
  var waiting = given.map(dates => (dates, dates.leeway(today)))
  var starts = Map<Dates, Int>(), free_from = long_ago
  while waiting.map(it => shortest_start(it.1)).min() is some(soonest) {
    start = max(soonest, free_from)
    ready = waiting.filter(it => shortest_start(it.1) <= start)
    (dates, leeway) = ready.min_by(it => it.1.last_joining) else panic("the soonest is ready")
    starts[dates] = start
    free_from = max(start + 1, leeway.first_leaving)
    waiting.retain(it => it.0 != dates)
  }

  starts
}

fn shortest_start(leeway: Leeway) -> Int { min(leeway.last_joining, leeway.first_leaving - 1) }

// Returns the leeway that each spell has if it leaves room for those after it, or none if one has
// no room.
fn leeways_in_turn(order: [Dates], today: Day) -> List<Leeway>? {
  claim if result is some(found) {
    found.size == order.size
      and (every at, dates in order { is_room_for(found[at], dates, today) })
      and (every at in 1..found.size { found[at - 1].last_leaving <= found[at].last_joining })
  }

  var leeways = order.map(dates => dates.leeway(today)), next_joining = far_off
  for at in reverse 0..order.size {
    invariant every done in at..order.size { is_room_for(leeways[done], order[done], today) }
    invariant every done in at + 1..order.size {
      leeways[done - 1].last_leaving <= leeways[done].last_joining
    }

    invariant at == order.size or next_joining == leeways[at].last_joining

    leeways[at] = leeways[at].between(long_ago, next_joining)
    if not leeways[at].has_room() { return none }
    next_joining = leeways[at].last_joining
  }

  leeways
}

// Whether a spell can have the dates and keep within the leeway.
spec fn is_room_for(leeway: Leeway, dates: Dates, today: Day) -> Bool {
  dates.joined.first() <= leeway.first_joining <= leeway.last_joining <= dates.joined.last()
    and dates.left.first() <= leeway.first_leaving <= leeway.last_leaving <= dates.left.last()
    and leeway.last_joining < leeway.last_leaving
    and (dates.left != :unknown or dates.joined.first() >= today or leeway.last_leaving <= today)
}

fn settled(order: [Dates], today: Day) -> List<Spell>? {
  claim if result is some(spells) {
    spells.map(spell => spell.dates()) == order
      and are_in_order(spells)
      and spells.all(spell => is_over_if_unknown(spell, today))
  }

  leeways = try leeways_in_turn(order, today)
  var spells = List<Spell>(), free_from = long_ago
  for at, dates in order {
    invariant spells.size == at and every done in 0..at { spells[done].dates() == order[done] }
    invariant at == order.size or spells.all(spell => spell.has_ended_by(free_from))

    // Those that are settled leave room for the next.
    invariant at == order.size or free_from <= leeways[at].last_joining

    next_joining = if order.get(at + 1) is some(next) { usual_days(next, today).0 } else { far_off }
    spell = spell_within(dates, leeways[at].between(free_from, far_off), next_joining, today)
    free_from = spell.left else far_off
    spells.push(spell)
  }

  spells
}

// `next_joining` is the day that the person's return usually counts as.
fn spell_within(dates: Dates, leeway: Leeway, next_joining: Int, today: Day) -> Spell {
  proved require is_room_for(leeway, dates, today)
  claim result.dates() == dates and is_over_if_unknown(result, today)
  claim leeway.first_joining <= result.joined and (result.left else far_off) <= leeway.last_leaving

  var (joined, left) = usual_days(dates, today)
  if not (leeway.first_joining <= joined <= leeway.last_joining) { joined = leeway.first_joining }
  if left <= joined { left = leeway.last_leaving }

  // A leaving gives way to the return if that's enough. If not, the return will give way to it.
  soonest = max(leeway.first_leaving, joined + 1)
  if soonest <= next_joining or dates.left == :unknown {
    left = min(left, max(next_joining, soonest))
  }

  left = min(left, leeway.last_leaving)

  // With the leeway's own bounds, this keeps each day within its year or month.
  prove joined < left and dates.left.first() <= left
  Spell {
    joined,
    left: if dates.left == :blank { none } else { left },
    rough: if dates.are_rough() { dates } else { none },
  }
}
