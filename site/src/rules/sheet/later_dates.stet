// Spots dates in the columns after the third, which an import never reads.
import unicode
import ../written_date { reads_as_a_date }
import ./rows { Row }
import ./titles { looks_like_a_heading, words_in }

// A column after the third that has dates. Its `number` counts from 1, and its title may be blank.
pub data UnreadColumn { number: Int, title: Text }

// Each has its title from the nearest heading above, since sheets may have been put together.
pub fn dated_columns(rows: [Row]) -> List<UnreadColumn> {
  claim every row in rows {
    every at, cell in row.later {
      if may_hold_a_date(cell) and not looks_like_a_heading(row) {
        result.any(it => it.number == at + 4)
      }
    }
  }

  var columns = List<UnreadColumn>(), titles = List<Text>()
  for row in rows {
    if looks_like_a_heading(row) {
      titles = row.later
      continue
    }

    for at, cell in row.later {
      column = UnreadColumn { number: at + 4, title: titles.get(at) else "" }
      if not columns.has(column) and may_hold_a_date(cell) { columns.push(column) }
    }
  }

  columns.sorted_by(column => column.number)
}

// This errs towards a date, as in "back in 1990" or 3/4/87, since pointing one out blocks nothing.
pub fn may_hold_a_date(cell: Str) -> Bool {
  numbers = unicode.split_where(cell, letter => not letter.is_digit())
  if numbers.any(it => it.size == 4) {
    return numbers.any(it => it.size == 4 and it[..2] is "18" | "19" | "20")
      or reads_as_a_date(cell)
  }

  // Without a month's name, a short year needs a day too, or a fee of 12.50 would be a month.
  year = numbers.last() else return false
  if year.size != 2 { return false }
  start = cell[..cell.size - 2]
  reads_as_a_date("{start}20{year}")
    and (numbers.count(it => not it.is_empty()) == 3 or not words_in(start).is_empty())
}
