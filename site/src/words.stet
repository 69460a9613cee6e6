// How the page words its dates and figures.
import locale
import ./rules/days { Day, date_of }
import ./rules/founders { Census }
import ./rules/person { Spell }

pub fn long_date(day: Day) -> Text { locale.date(date_of(day), :long) }

pub fn short_date(day: Day) -> Text { locale.date(date_of(day)) }

pub fn spell_dates(spell: Spell) -> Text {
  left = spell.left else return "since {short_date(spell.joined)}"
  "from {short_date(spell.joined)} to {short_date(left)}"
}

pub fn headcount(census: Census) -> Text {
  members = census.members.with_noun("member", "members")
  match (census.members, census.founders) {
    (0, _) => "No members"
    (1, 0) => "1 member, not a founder"
    (1, _) => "1 member, a founder"
    (_, 0) => "{members}, none of them founders"
    (_, 1) => "{members}, 1 of them a founder"
    (all, count) if count == all => "{members}, all of them founders"
    (_, count) => "{members}, {count} of them founders"
  }
}
