import ./helpers { person_with }
import ./person { Spell }

test "someone who rejoined has one stay, without the time away" {
  ann = person_with("Ann", [Spell { joined: 0, left: 10 }, Spell { joined: 50, left: 70 }])
  expect stay_of(ann, 55) == Stay { days: 15, has_left: false }
  expect stay_of(ann, 99) == Stay { days: 30, has_left: true }
}

test "someone who has given notice hasn't left until the day comes" {
  ann = person_with("Ann", [Spell { joined: 0, left: 10 }])
  expect stay_of(ann, 9) == Stay { days: 9, has_left: false }
  expect stay_of(ann, 10) == Stay { days: 10, has_left: true }
}
