import ../days { date_of, day_of }
import ../helpers { Entry, Truth, now, one_life, roll_kept_of, roll_of }
import ../person { Spell }
import ../written_date { write_when }
import ./download { sheet_of }

pub fn read_afresh(text: Str) -> Reading { read_sheet(text, :day_first, Roll(), now) }

// Members' rows.

test "each bad row is reported, and an unreadable leaving date isn't taken as staying" {
  reading = read_afresh("Ann,unknown\nBo,1990-01-01,1995-96\n\nCy\nDi,1990-01-01\n\"Ed,1990-01-01")
  expect reading.added == 1
  expect reading.problems == [
    Problem { line: 1, name: "Ann", fault: :refused(:unknown_joining) },
    Problem { line: 2, name: "Bo", fault: :not_a_date("1995-96") },
    Problem { line: 4, name: "Cy", fault: :refused(:no_joining_date) },
    Problem { line: 6, name: "", fault: :broken_quotes },
  ]
}

test "a row that repeats the same dates is skipped, however they're spelled" {
  reading = read_afresh("Al,May 1981,?\nAl,5/1981,died\nBo,1980,1980\nBo,1980,1980")
  expect (reading.added, reading.repeated) == (2, 2) and reading.rejoining.is_empty()
}

test "a counted day isn't taken for a repeat of the rough date" {
  reading = read_afresh("Al,1980,1990\nAl,1980-07-01,1990-07-01")
  expect reading.repeated == 0 and reading.problems.size == 1
}

test "reading a sheet twice doubles nobody" (entries: List<Entry>) {
  members = roll_of(entries)
  reading = read_sheet(sheet_of(Club { roll: members }), :month_first, members, now)
  expect reading.roll == members and reading.added == 0 and reading.problems.is_empty()
}

test "a row with a known joining and any other leaving is reported, wherever it is in the sheet" (
  truths: List<Truth>,
  other: Truth,
) {
  life = one_life(truths)
  members = roll_kept_of([life])
  known = life.map(truth => truth.dates())
  for dates in known {
    updated = Dates { ..dates, left: other.dates().left }
    row = "MEMBER 0,{write_when(updated.joined)},{write_when(updated.left)}"
    download = sheet_of(Club { roll: members })
    for text in ["{row}\n{download}", "{download}{row}"] {
      reading = read_sheet(text, :day_first, members, now)
      expect reading.roll == members and reading.rejoining.is_empty()
      expect reading.problems.size == Int(not known.has(updated))
      expect reading.repeated == life.size + Int(known.has(updated))
    }
  }
}

// The club's name and founders' date.

test "the founders' date has to be a full one" {
  cell = each("1980", "May 1980", "?")
  expect read_afresh(",Founders joined by,{cell}").problems.map(it => it.fault)
    == [Fault.not_a_full_date(cell)]
}

test "an earlier download has only members, whatever they're called" {
  text = "\u{feff}Name,Joined,Left\r\nClub name,1990-01-01,\r\nFounders joined by,1991-01-01,\r\n"
  named = Club { name: "Larks", founders_by: day_of(1995) }
  imported = read_afresh(text).applied_to(named)
  expect imported.details() == named.details() and imported.roll.people.size == 2
}

type Choice = Int where 0 <= it <= 1

test "downloads that are put together are reported just if their names or dates differ" (
  clubs: List<(Choice?, Choice?)>,
) {
  sheets = clubs.map(((name, day)) => sheet_of(Club {
    name: name.map(it => "Club {it}") else "",
    founders_by: day.map(it => Day(it)),
  }))

  (names, days) = (clubs.filter_map(it => it.0), clubs.filter_map(it => it.1))
  reading = read_afresh(sheets.join("\n"))
  expect reading.problems.is_empty() == (Set.of(names).size < 2 and Set.of(days).size < 2)
  expect reading.details.name == (names.first().map(it => "Club {it}") else "")
  expect reading.details.founders_by == days.first().map(it => Day(it))
  expect reading.roll == Roll()
}

// The rest of this is a slow model.

type Line = heading | empty | empty_cells | member(Entry) | vague(Entry) | nameless(Entry)

fn cells_of(line: Line) -> List<Text> {
  match line {
    :heading => ["Name", "Joined", "Left"]
    :empty => []
    :empty_cells => ["", " ", ""]
    :member(entry) => [entry.name(), "{date_of(entry.spell().joined)}", leaving_cell(entry)]
    :vague(entry) => [entry.name(), "from the start", leaving_cell(entry)]
    :nameless(entry) => ["", "{date_of(entry.spell().joined)}", leaving_cell(entry)]
  }
}

fn leaving_cell(entry: Entry) -> Text { entry.spell().left.map(day => "{date_of(day)}") else "" }

fn spells_on(members: Roll) -> List<(Text, Spell)> {
  members.by_seniority().flat_map(member => member.spells.map(spell => (copy member.name, spell)))
}

fn share_a_day(a: Spell, b: Spell) -> Bool {
  max(a.joined, b.joined) < min(a.left else now, b.left else now)
}

// The lines come twice, so that many are repeats.
test "each row is added, repeated or reported, as in a plain list" (
  earlier: List<Entry>,
  lines: List<Line>,
) {
  separator = each(",", ";", "\t")
  var text = "", kept = spells_on(roll_of(earlier)), added = 0, repeated = 0, reported = List<Int>()
  for at, line in lines + lines {
    text += "{cells_of(line).join(separator)}\r\n"
    if line is :heading | :empty | :empty_cells { continue }
    :member(entry) = line else {
      reported.push(at + 1)
      continue
    }

    if kept.has((entry.name(), entry.spell())) {
      repeated += 1
    } else if kept.any(
      ((name, spell)) => name == entry.name() and share_a_day(spell, entry.spell())
    ) {
      reported.push(at + 1)
    } else {
      kept.push((entry.name(), entry.spell()))
      added += 1
    }
  }

  reading = read_sheet(text, :day_first, roll_of(earlier), now)
  expect reading.added == added and reading.repeated == repeated
  expect reading.problems.map(problem => Int(problem.line)) == reported
  expect Set.of(spells_on(reading.roll)) == Set.of(kept)

  gainers = Set.of(kept[kept.size - added..].map(it => copy it.0))
  rejoining = gainers.keys().filter(name => kept.count(it => it.0 == name) > 1)
  expect reading.rejoining.sorted() == rejoining.sorted()
}
