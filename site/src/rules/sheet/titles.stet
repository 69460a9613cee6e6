// Tells a heading from a member's row, and judges its titles.
import unicode
import ./rows { Row }

// Columns are read by their places, so a title is bad if it says that they mean something else.
// That's a `third` one that doesn't mean leaving, or a `later` one that means joining or leaving.
pub type BadTitle = third(Text) | later(Text)

// Any other heading is reported, so a column of birthdays is never read as joinings.
pub fn is_heading_to_skip(row: Row) -> Bool {
  // A row with anything like a date in it is never passed over.
  claim if result { not (row.joined + row.left).any(byte => '0' <= byte <= '9') }

  looks_like_a_heading(row) and bad_title_in(row) is none
}

// A row that doesn't is read as a member's, and so is reported if its dates can't be read.
pub fn looks_like_a_heading(row: Row) -> Bool {
  if has_digit(row.joined) or has_digit(row.left) or not hints_at_joining(row.joined) {
    return false
  }

  // "From the start" hints at joining too, so another column has to bear the heading out.
  has_only(row.name, is_name_word)
    or (has_only(row.joined, is_plain_date_word) and has_only(row.left, is_plain_date_word))
}

pub fn bad_title_in(heading: Row) -> BadTitle? {
  if not (heading.left.is_empty() or means_leaving(heading.left)) { return :third(heading.left) }

  :later(try heading.later.first_where(means_joining_or_leaving))
}

fn has_digit(cell: Str) -> Bool { cell.bytes.any(byte => byte.is_digit()) }

// This is the loosest of three ways to judge a title, since it's never enough by itself. It goes by
// parts of words and not by their senses, so anything may surround them, as in "When they first
// joined us".
fn hints_at_joining(cell: Str) -> Bool {
  lower = cell.lower_ascii()
  lower.contains("join") or lower.contains("start") or lower is "from" | "since"
}

// This is the strictest, since it gets a row skipped that may be a member's. So it allows no hint
// or punctuation.
fn has_only(cell: Str, is_allowed: fn(Str) -> Bool) -> Bool {
  spaced = cell.lower_ascii().replace("_", " ")
  not spaced.is_blank() and unicode.words(spaced).all(word => is_allowed(word))
}

// Once a row looks like a heading, its titles go by their words' senses. "To" means leaving,
// but "Paid up to" doesn't.
fn means_leaving(title: Str) -> Bool {
  senses = senses_in(title)
  senses.has(:leaving) and senses.all(sense => sense is :leaving | :neutral)
}

// "Came back" and "Joined 2nd time" do. "Joining fee", "Date" and "Finish time" don't.
fn means_joining_or_leaving(title: Str) -> Bool {
  senses = senses_in(title)
  senses.any(sense => sense is :joining | :leaving)
    and not senses.has(:strange)
    and (senses.has(:ordinal) or not senses.has(:time))
}

// "EndDate" counts as "end".
fn senses_in(title: Str) -> List<Sense> {
  words_in(title)
    .map(word => sense_of(if word == "date" { word } else { word.strip_suffix("date") else word }))
}

// This leaves out numbers, and a hint such as "(dd/mm/yyyy)".
pub fn words_in(title: Str) -> List<Text> {
  var letters = "", is_in_hint = false
  for letter in title.chars {
    if letter is '(' | '[' { is_in_hint = true } else if letter is ')' | ']' { is_in_hint = false }
    letters.push_char(if unicode.is_letter(letter) and not is_in_hint { letter } else { ' ' })
  }

  letters.lower_ascii().words().list().map(word => Text(word))
}

fn is_name_word(word: Str) -> Bool {
  word is "name" | "names" | "full" | "first" | "last" | "surname" | "member" | "members"
    | "member's" | "person" | "who"
}

fn is_plain_date_word(word: Str) -> Bool { plain_sense_of(word) != :strange }

// What a word says in the title of a column of dates. `coming`, `ordinal` and `time` can help to
// tell of a return, so only a later title may have them.
type Sense = joining | leaving | neutral | coming | ordinal | time | strange

// These few words can show that a row is a heading, whatever is over the names.
fn plain_sense_of(word: Str) -> Sense {
  match word {
    "from" | "join" | "joined" | "joining" | "since" | "start" | "started" => :joining
    "end" | "ended" | "leave" | "leaving" | "left" | "to" | "until" => :leaving
    "date" | "of" | "on" => :neutral
    else => :strange
  }
}

fn sense_of(word: Str) -> Sense {
  match word {
    "again" | "back" | "re" | "rejoin" | "rejoined" | "rejoining" | "return" | "returned" =>
      :joining
    "cease" | "ceased" | "depart" | "departed" | "departure" | "ending" | "exit" | "exited"
      | "finish" | "finished" | "lapse" | "lapsed" | "quit" | "resign" | "resignation" | "resigned"
      | "retire" | "retired" | "retirement" | "stop" | "stopped" => :leaving
    "and" | "any" | "club" | "day" | "deceased" | "died" | "if" | "in" | "member" | "membership"
      | "month" | "or" | "the" | "when" | "year" => :neutral
    "came" | "come" => :coming
    // "2nd" has the word "nd".
    "first" | "second" | "third" | "next" | "st" | "nd" | "rd" | "th" => :ordinal
    "time" => :time
    else => plain_sense_of(word)
  }
}
