// Ways to make people for the rules' tests.
import ./days { Day, date_of, day_of }
import ./entry { enter }
import ./person { Person, Spell }
import ./roll { Roll }
import ./when { Dates, When }
import ./written_date { read_when, write_when }

// The tests' today, which is also the day that a page test's clock starts on.
pub const now = day_of(2027, 3, 1)

pub fn person_with(name: Str, spells: [Spell]) -> Person {
  var made = Person(name, spells[0])
  for spell in spells[1..] {
    made.add(spell) catch _ { panic("the spells overlap") }
  }

  made
}

// There are few names and few days, so that generated entries often tie, touch and overlap.
pub type Who = Int where 0 <= it <= 7
pub type Season = Int where 0 <= it <= 16
pub data Entry { who: Who, season: Season, extra_seasons: Season? }

pub const season_days = 90

pub fn Entry.name(self) -> Text { "Member {@who}" }

pub fn Entry.spell(self) -> Spell {
  joined = @season * season_days
  extra = @extra_seasons else return Spell { joined }
  Spell { joined, left: joined + (extra + 1) * season_days }
}

// Entries that the roll refuses are left out.
pub fn roll_of(entries: [Entry]) -> Roll {
  var made = Roll()
  for entry in entries {
    made.add(entry.name(), entry.spell()) catch _ { continue }
  }

  made
}

pub fn dates_of(joined: Str, left: Str = "") -> Dates {
  Dates {
    joined: read_when(joined, :day_first) else panic("that's not a date"),
    left: read_when(left, :day_first) else panic("that's not a date"),
  }
}

// Each line has a name, a joining and a leaving.
pub fn roll_from(lines: Str, today: Day = now) -> Roll {
  var made = Roll()
  for line in lines.lines() {
    [name, joined, left] = line.split(',').list() else panic("a line has three cells")
    enter(edit made, name, dates_of(joined, left: left), today) catch _ {
      panic("a line is refused")
    }
  }

  made
}

pub type Letter = u8 where 'a' <= it <= 'z'

// Real days are drawn from the ends and middles of a few months, where rough dates are most
// awkward.
pub type Pick = Int where 0 <= it <= 29

const picked_days = [
  (1, 1), (1, 2), (3, 1), (3, 15), (3, 31), (7, 1), (9, 9), (12, 1), (12, 30), (12, 31),
]

pub fn picked(pick: Pick) -> Day {
  (month, day) = picked_days[pick % 10]
  day_of(1980 + pick / 10, month, day)
}

pub type Blur = to_day | to_month | to_year

pub fn blurred(day: Day, blur: Blur) -> When {
  date = date_of(day)
  match blur {
    :to_day => :day(day)
    :to_month => :month(date.year, date.month)
    :to_year => :year(date.year)
  }
}

// A spell as it really was, and how well the books kept it. With no blur, the leaving is unknown.
pub data Truth { joined: Pick, left: Pick?, joined_blur: Blur, left_blur: Blur? }

pub fn Truth.spell(self) -> Spell {
  other = @left else return Spell { joined: picked(@joined) }
  joined = picked(min(@joined, other))
  Spell { joined, left: max(picked(max(@joined, other)), joined + 1) }
}

pub fn Truth.dates(self) -> Dates {
  joined = blurred(@spell().joined, @joined_blur)
  left = @spell().left else return Dates { joined }
  Dates { joined, left: if @left_blur is some(blur) { blurred(left, blur) } else { :unknown } }
}

// Leaves out any that couldn't be the same person's as those before it, or would be a repeat.
pub fn one_life(truths: [Truth]) -> List<Truth> {
  var kept = List<Truth>()
  for truth in truths {
    if kept.all(it => not it.spell().overlaps(truth.spell()) and it.dates() != truth.dates()) {
      kept.push(truth)
    }
  }

  kept
}

// Each life is one person's, as the books have it.
pub fn roll_kept_of(lives: [List<Truth>]) -> Roll {
  var lines = ""
  for who, life in lives {
    for truth in life {
      lines += "Member {who},{write_when(truth.dates().joined)},{write_when(truth.dates().left)}\n"
    }
  }

  roll_from(lines)
}

pub fn days_to_try() -> List<Day> { List.filled_by(90, i => picked(i / 3) + i % 3 - 1) }
