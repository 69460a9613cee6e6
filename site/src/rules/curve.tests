import ./cohorts { HalfGone, Staying }

fn gone(days: Size) -> Stay { Stay { days, has_left: true } }
fn still_here(days: Size) -> Stay { Stay { days, has_left: false } }

fn percents(stays: [Stay], days: [Int]) -> List<Int?> {
  curve = curve_of(stays) else panic("there are stays")
  days.map(day => curve.share_after(day).map(share => (share + whole / 200) / (whole / 100)))
}

fn half_gone(stays: [Stay]) -> HalfGone {
  here = stays.count(stay => not stay.has_left)
  Staying { joined: stays.size, here, left_out: 0, curve: curve_of(stays) }.half_gone()
}

expect curve_of([]) is none

// These are the 6-MP patients of Freireich's trial, whose curve is in most textbooks.
test "it gives the published estimates" {
  stays = [6, 6, 6, 7, 10, 13, 16, 22, 23].map(days => gone(days))
    + [6, 9, 10, 11, 17, 19, 20, 25, 32, 32, 34, 35].map(days => still_here(days))
  expect percents(stays, [5, 6, 7, 10, 13, 16, 22, 23, 35, 36])
    == [100, 86, 81, 75, 69, 63, 54, 45, 45, none]

  // The published median is 23, but only 9 of these 21 have left. Two more departures make half.
  expect half_gone(stays) == :not_yet
  expect half_gone(stays[..19] + [gone(34), gone(35)]) == :after(23)
}

test "an intake that has lost nobody stays whole, for as long as it has been watched" {
  stays = [still_here(0), still_here(40)]
  expect percents(stays, [0, 40, 41]) == [100, 100, none]
  expect half_gone(stays) == :not_yet
}

test "half are gone when exactly half have left" {
  half = each(1..=12)
  stays = List.filled_by(2 * half, i => gone(i + 1))
  expect half_gone(stays) == :after(half)
}

type Length = Int where 0 <= it <= 9

// Efron's way to the same curve has no products. Everyone starts with an equal weight, and each
// unfinished stay hands its weight on to those that are longer.
test "it agrees with handing weights on" (lengths: List<(Length, Bool)>) {
  stays = lengths.map(((days, has_left)) => Stay { days, has_left }).sorted_by(stay => stay.days)
  curve = curve_of(stays) else return
  var weights = List.filled(stays.size, 1.0 / F64(stays.size))
  for i, stay in stays {
    if stay.has_left { continue }
    heirs = stays.count(other => other.days > stay.days)
    for heir in stays.size - heirs..stays.size { weights[heir] += weights[i] / F64(heirs) }
  }

  for days in 0..=curve.length {
    var expected = 1.0
    for i, stay in stays {
      if stay.has_left and stay.days <= days { expected -= weights[i] }
    }

    share = curve.share_after(days) else panic("the curve ends early")
    expect (F64(share) / F64(whole)).is_near(expected, 1e-6)
  }
}
