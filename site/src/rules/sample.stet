// A made-up club, for someone who hasn't entered their own. It's the same on every visit.
import random { Rng }
import ./club { Club }
import ./days { Day, day_of, days_per_year }
import ./person { Spell }
import ./roll { Roll }

const seed = 6
const founding_year = 1977
const last_year = 2026
const founder_count = 14

const given_names = """
  Ada Alun Amara Anil Beatriz Callum Carys Chidi Dafydd Dora Edith Elif Emeka Farah Femi Freya Gwen
  Hamid Hana Hugo Ines Iris Ivor Jonah Joyce Kenji Lars Leila Mabel Marek Mei Nadia Niall Noor Olive
  Omar Pilar Priya Rafael Rosa Ruth Sanjay Signe Tariq Tess Una Viktor Wilf Yusuf Zofia
  """

const family_names = """
  Abara Ashby Bannerman Bright Calloway Chandra Dunmore Eze Fairley Finch Garrido Haddad Hale Ibsen
  Jarvis Kowal Lindqvist Lowe Marsh Mensah Nakano Novak Okafor Penrose Quill Rahman Rees Sandoval
  Sedley Tan Thorne Underhill Varga Voss Whitlock Wren Yates Zeller
  """

pub fn sample_club() -> Club {
  var rng = random.new(seed), members = Roll()
  for _ in 0..founder_count {
    enroll(edit members, edit rng, day_of(founding_year, 4, 16), 11.0)
  }

  for year in founding_year + 1..=last_year {
    (newcomers, usual_years) = fortunes_in(year)
    for _ in 0..newcomers + rng.below(4) {
      joined = day_of(year) + rng.below(365)
      enroll(edit members, edit rng, joined, usual_years)
    }
  }

  Club { name: "Heron Reach Rowing Club", roll: members, is_sample: true }
}

// The fewest who join in a year, and about how many years they stay. The boom that followed the
// 2012 Olympics didn't last.
table fortunes_in(year: Int) -> (Int, F64) {
  1978..=1983 => (1, 14.0)
  1984..=1989 => (4, 14.0)
  1990..=1996 => (2, 6.0)
  1997..=2011 => (5, 12.0)
  2012..=2013 => (15, 3.5)
  else        => (6, 11.0)
}

// About one in eight of those who leave comes back.
fn enroll(edit members: Roll, edit rng: Rng, first_joined: Day, usual_years: F64) {
  name = unused_name(members, edit rng)
  end = day_of(last_year + 1)
  var joined = first_joined
  while joined < end {
    years = usual_years * (-(1.0 - rng.float()).ln()).pow(0.85)
    left = joined + (years * days_per_year).to_int_clamped(60, 30_000)
    members.add(name, Spell { joined, left: if left < end { left } else { none } }) catch _ {
      panic("each spell begins after the one before")
    }

    if not rng.chance(0.125) { return }
    joined = left + rng.between(400, 2500)
  }
}

fn unused_name(members: Roll, edit rng: Rng) -> Text {
  loop {
    name = "{one_word_of(given_names, edit rng)} {one_word_of(family_names, edit rng)}"
    if members.find(name) is none { return name }
  }
}

fn one_word_of(text: Str, edit rng: Rng) -> Text {
  words = text.words().list()
  words[rng.below(words.size)]
}
