import ./helpers { person_with }

test "a spell has its first day but not its last" {
  spell = Spell { joined: 10, left: 20 }
  expect [9, 10, 19, 20].map(day => spell.covers(day)) == [false, true, true, false]
  expect [5, 10, 14, 20, 99].map(day => spell.days_by(day)) == [0, 0, 4, 10, 10]
}

test "spells are put in order, whichever is entered first" {
  ann = person_with("Ann", [Spell { joined: 30 }, Spell { joined: 10, left: 20 }])
  expect ann.first_joined() == 10
  expect [9, 10, 20, 29, 30].map(day => ann.is_member_on(day)) == [false, true, false, false, true]
}

test "someone is away only between leaving and coming back" {
  ann = person_with("Ann", [Spell { joined: 10, left: 20 }, Spell { joined: 30, left: 40 }])
  expect ann.away_since(5) is none and ann.away_since(19) is none and ann.away_since(30) is none
  expect ann.away_since(20) == 20 and ann.away_since(29) == 20 and ann.away_since(50) == 40
}

test "someone who rejoins on the day that they leave is never away" {
  ann = person_with("Ann", [Spell { joined: 10, left: 20 }, Spell { joined: 20 }])
  expect ann.away_since(20) is none
}
