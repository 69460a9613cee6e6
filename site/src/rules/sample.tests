import ./founders { last_founder_day, minority_day }
import ./history { History }

test "the sample has both of the founders' days, and people who rejoined" {
  history = History(sample_club().roll, none, day_of(2027))
  expect minority_day(history) is not none and last_founder_day(history) is not none
  expect history.people.count(person => history.is_founder(person)) == founder_count
  expect history.people.any(person => person.spells.size > 1)
}
