// Tells a heading from a member's row, and judges its titles.
import unicode
import ./reading { Fault }
import ./rows { Row }

// The words that the columns' titles are made of.
const name_words = "name names full first last surname member members member's person who"

const date_words = """
  date of on join joined joining start started from since leave left leaving end ended to until
  """

// A title is about a leaving or a joining if it has one of its words, and the rest are neutral.
const leaving_words = """
  cease ceased depart departed departure end ended ending exit exited finish finished lapse lapsed
  leave leaving left quit resign resignation resigned retire retired retirement stop stopped to
  until
  """

const joining_words = """
  again back from join joined joining re rejoin rejoined rejoining return returned since start
  started
  """

const neutral_words = """
  and any club date day deceased died if in member membership month of on or the when year
  """

// "Joined 2nd time" has the word "nd".
const counting_words = "first second third next st nd rd th"

// Any other heading is reported as a bad date, so a column of birthdays is never read as joinings.
pub fn is_heading(row: Row) -> Bool {
  // A row with anything like a date in it is never passed over.
  claim if result { not (row.joined + row.left).any(byte => '0' <= byte <= '9') }

  has_titles(row) and misplaced_column(row) is none
}

pub fn has_titles(row: Row) -> Bool {
  if has_digit(row.joined) or has_digit(row.left) or not tells_of_joining(row.joined) {
    return false
  }

  // "From the start" tells of joining too, so another column has to bear the heading out.
  is_title(row.name, name_words)
    or (is_title(row.joined, date_words) and is_title(row.left, date_words))
}

// Columns are read by their places, so this finds a title that says they mean something else.
pub fn misplaced_column(row: Row) -> Fault? {
  if not (row.left.is_empty() or tells_of_leaving(row.left)) { return :not_for_leaving(row.left) }
  :unread_dates(try row.later.first_where(title => tells_of_a_spell(title)))
}

fn has_digit(cell: Str) -> Bool { cell.bytes.any(byte => byte.is_digit()) }

fn tells_of_joining(cell: Str) -> Bool {
  lower = cell.lower_ascii()
  lower.contains("join") or lower.contains("start") or lower is "from" | "since"
}

// "Paid up to" doesn't, though "To" does.
fn tells_of_leaving(title: Str) -> Bool { is_about(words_in(title), leaving_words, neutral_words) }

// "Joining fee" and "Reason for leaving" don't, and nor does "Date" alone.
fn tells_of_a_spell(title: Str) -> Bool {
  words = words_in(title)

  // "Finish time" is no leaving, so a time has to be counted.
  time_word = if words.any(word => is_among(word, counting_words)) { "time" } else { "" }
  neutral = "{neutral_words} {counting_words} {time_word} came come"
  is_about(words, "{joining_words} {leaving_words}", neutral)
}

fn is_about(words: [Text], telling: Str, neutral: Str) -> Bool {
  words.any(word => is_among(word, telling))
    and words.all(word => is_among(word, telling) or is_among(word, neutral))
}

// "EndDate" counts as "end".
fn is_among(word: Str, vocabulary: Str) -> Bool {
  vocabulary.words().list().any(known => word == known or word.strip_suffix("date") == known)
}

// This leaves out numbers, and a hint such as "(dd/mm/yyyy)".
pub fn words_in(title: Str) -> List<Text> {
  var letters = "", is_in_hint = false
  for letter in title.chars {
    if letter is '(' | '[' { is_in_hint = true } else if letter is ')' | ']' { is_in_hint = false }
    letters.push_char(if unicode.is_letter(letter) and not is_in_hint { letter } else { ' ' })
  }

  letters.lower_ascii().words().list().map(word => Text(word))
}

fn is_title(cell: Str, vocabulary: Str) -> Bool {
  (spaced, known) = (cell.lower_ascii().replace("_", " "), vocabulary.words().list())
  not spaced.is_blank() and unicode.words(spaced).all(word => known.has(word))
}
