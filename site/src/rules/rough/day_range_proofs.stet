// Proves that each marked day is in its range, whatever the real dates were.
part of day_ranges

spec fn founders_came_first(club: [Life]) -> Bool {
  every founder in club {
    every other in club {
      not founder.known.is_founder
        or other.known.is_founder
        or every later in other.real { founder.real.any(spell => spell.joined < later.joined) }
    }
  }
}

spec fn is_possible(club: [Life], people: [Evidence]) -> Bool {
  people == club.map(life => life.known)
    and club.all(life => life.is_possible() and not life.real.is_empty())
    and founders_came_first(club)
}

pub proof fn founding_is_in_range(club: [Life], people: [Evidence], today: Day, range: DayRange) {
  require is_possible(club, people) and have_all_joined(club, today)

  require founding_range(people, today) == range
  claim club.all(life => life.real.all(spell => range.first <= spell.joined))
  claim club.any(
    life => life.known.is_founder and life.real.any(spell => spell.joined <= range.last)
  )
}

pub proof fn last_leaving_is_in_range(
  club: [Life],
  people: [Evidence],
  today: Day,
  range: DayRange,
) {
  require is_possible(club, people) and have_all_joined(club, today)

  require last_founder_range(people, today) == range
  claim club.any(
    life => life.known.is_founder and life.real.any(spell => range.first <= end_of(spell))
  )
  claim club.all(
    life => not life.known.is_founder or life.real.all(spell => end_of(spell) <= range.last)
  )

  prove every life in club {
    life.known.spells.size > 0 and life.known.spells[0].first_joining <= today
  }

  prove club.any(
    life => life.known.is_founder
      and life.known.spells.any(spell => spell.first_leaving == range.first)
  )
}

spec fn have_all_joined(club: [Life], today: Day) -> Bool {
  club.any(life => life.known.is_founder)
    and club.all(life => life.real.all(spell => spell.joined <= today))
}

spec fn are_outnumbered(club: [Life], day: Day) -> Bool {
  club.count(life => life.known.is_founder and life.is_member_on(day))
    < club.count(life => not life.known.is_founder and life.is_member_on(day))
}

pub proof fn minority_is_no_sooner(club: [Life], people: [Evidence], today: Day, day: Day) {
  require is_possible(club, people) and day <= today and are_outnumbered(club, day)
  claim minority_range(people, today).first <= day

  // Whoever is sure to be there was, and whoever was there is possible.
  prove every life in club {
    (not life.known.is_sure_on(day) or life.is_member_on(day))
      and (not life.is_member_on(day) or life.known.is_possible_on(day))
  } by {
    membership_is_bounded(life, day)
  }

  prove club.any(life => not life.known.is_founder and life.is_member_on(day))
  prove every life in club {
    not life.known.is_founder or life.real.any(spell => spell.joined < day)
  }

  prove every life in club {
    not life.known.is_founder or life.known.first_joining() < day
  }

  prove every life in club {
    not life.known.is_founder or day >= life.known.first_leaving() or life.is_member_on(day)
  }

  prove club.count(
    life => life.known.is_founder
      and (day < life.known.first_leaving() or life.known.is_sure_on(day))
  ) <= club.count(life => life.known.is_founder and life.is_member_on(day))
  prove club.count(life => not life.known.is_founder and life.known.is_possible_on(day))
    >= club.count(life => not life.known.is_founder and life.is_member_on(day))
  prove people.count(it => not it.is_founder and it.is_possible_on(day))
    == club.count(life => not life.known.is_founder and life.known.is_possible_on(day))
  prove people.count(it => it.is_founder and (day < it.first_leaving() or it.is_sure_on(day)))
    == club.count(
      life => life.known.is_founder
        and (day < life.known.first_leaving() or life.known.is_sure_on(day))
    )
  prove greatest_lead(people, day) > 0
  prove first_day_for_others(people) <= day
}

pub proof fn minority_is_no_later(club: [Life], people: [Evidence], today: Day, last: Day) {
  require is_possible(club, people) and club.any(life => life.known.is_founder)
  require minority_range(people, today).last == last and last <= today
  claim were_outnumbered_by(club, last)

  start = first_day_for_others(people)
  if least_lead(people, last) > 0 {
    lead_is_no_less(club, people, last)
  } else {
    prove every life in club {
      every at, spell in life.known.spells {
        life.known.is_founder
          or not tips(spell, people, start, last)
          or were_outnumbered_by(club, last)
      }
    } by {
      visitor_tips(club, people, life, at, start, last)
    }
  }
}

spec fn were_outnumbered_by(club: [Life], last: Day) -> Bool {
  any day: Day { day <= last and are_outnumbered(club, day) }
}

proof fn visitor_tips(
  club: [Life],
  people: [Evidence],
  visitor: Life,
  at: Size,
  start: Int,
  last: Day,
) {
  require is_possible(club, people) and club.has(visitor) and at < visitor.known.spells.size
  require start == first_day_for_others(people)
  claim visitor.known.is_founder
    or not tips(visitor.known.spells[at], people, start, last)
    or were_outnumbered_by(club, last)

  if visitor.known.is_founder or not tips(visitor.known.spells[at], people, start, last) { return }
  (known, real) = (visitor.known.spells[at], visitor.real[at])
  day = max(real.joined, known.first_leaving - 1)

  // Every founder had joined before the visitor did.
  prove every life in club {
    not life.known.is_founder or life.real.any(spell => spell.joined < real.joined)
  }

  prove every life in club {
    not life.known.is_founder or life.known.first_joining() < real.joined
  }

  prove start <= day <= last and real.covers(day)

  // So on that day there's one more than those who were sure to be there.
  prove visitor.is_member_on(day) and not visitor.known.is_sure_on(day)
  lead_is_no_less(club, people, day)
}

proof fn lead_is_no_less(club: [Life], people: [Evidence], day: Day) {
  spec has_visitor = club.any(
    life => not life.known.is_founder and life.is_member_on(day) and not life.known.is_sure_on(day)
  )

  require is_possible(club, people)
  require least_lead(people, day) > 0 or (least_lead(people, day) == 0 and has_visitor)

  claim are_outnumbered(club, day)

  prove every life in club {
    (not life.known.is_sure_on(day) or life.is_member_on(day))
      and (not life.is_member_on(day) or life.known.is_possible_on(day))
  }

  prove club.count(life => not life.known.is_founder and life.is_member_on(day))
    >= club.count(life => not life.known.is_founder and life.known.is_sure_on(day))
      + Int(has_visitor)
}
