// The rise and fall of the membership, from the club's first day to today.
import ./founders { Census, census_on }
import ./history { History }

const readings = 400

// Returns a census for each of some evenly spaced days, which include the first and the last.
pub fn tide_of(history: History) -> List<Census> {
  (first, last) = (Int(history.first_day()), Int(history.today))
  List.filled_by(readings + 1, i => census_on(history, first + (last - first) * i / readings))
}
