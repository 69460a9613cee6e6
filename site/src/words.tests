import messages
import ./rules/curve { Share, curve_of }
import ./rules/helpers { roll_from }
import ./rules/person { Overlap }
import ./rules/rounding { share_to_show }
import ./rules/stays { Stay }

with Intl = messages.English {}

test "a share reads as all or none just when it is, and is otherwise rounded" (drawn: Share) {
  half_percent = whole / 200
  edges = [0, 1, half_percent - 1, half_percent]
  for share in edges + edges.map(edge => whole - edge) + [whole - half_percent - 1, drawn] {
    nearest = (share + half_percent) / (whole / 100)
    match percent(share) {
      "100%" => expect share == whole
      ">99%" => expect nearest == 100 and share != whole
      "<1%" => expect nearest == 0 and share != 0
      "0%" => expect share == 0
      shown => expect shown == "{nearest}%"
    }
  }
}

test "an empty island may be in doubt too" {
  nobody = Census { members: 0, founders: 0 }
  expect headcount(nobody, false) == "No members" and headcount(nobody, true) == "About 0 members"
}

test "within a sentence, an unknown leaving is an unknown day" {
  ann = roll_from("Ann,1982,?\nAnn,1990,1995\nAnn,2001,").people.values()[0]
  expect ann.spells.map(spell_dates)
    == ["from 1982 to an unknown day", "from 1990 to 1995", "since 2001"]
  expect remarks(ann, ann.spells[2].joined)
    == "Left on an unknown day, rejoined 1990. Left 1995, rejoined 2001."
  expect advice(:overlap(Overlap { name: "Ann", existing: ann.spells[0] }))
    == "Ann is already down as a member from 1982 to an unknown day."
  expect as_given(:unknown) == "Unknown"
}

fn shown_after(stays: [Stay], days: Int) -> Text? {
  share_to_show(try curve_of(stays), days).map(percent)
}

type Eighths = Int where 1 <= it <= 7
type Batch = Int where 1 <= it <= 5

test "a share reads the same however its leavers were spread over the days" (
  eighths: Eighths,
  per_eighth: Batch,
  batches: List<Batch>,
) {
  var stays = List.filled(eighths * per_eighth, Stay { days: 1000, has_left: false }), day = 0
  while stays.size < 8 * per_eighth {
    for _ in 0..(batches.get(day) else 1) {
      if stays.size < 8 * per_eighth { stays.push(Stay { days: day, has_left: true }) }
    }

    day += 1
  }

  expect shown_after(stays, 1000) == ["13%", "25%", "38%", "50%", "63%", "75%", "88%"][eighths - 1]
}

test "every half percent is rounded up" {
  stays = List.filled_by(600, day => Stay { days: day + 1, has_left: true })
  curve = curve_of(stays) else panic("there are stays")
  for halves in 1..199 {
    expect share_to_show(curve, 600 - 3 * halves).map(percent) == "{(halves + 1) / 2}%"
  }
}

// This curve ends at 15,299,232 / 39,738,265, which is less than a billionth under 38.5%.
test "a share that's just under a half percent is rounded down" {
  story = "LhLhLhLLLLhLLLLhLLLhhhLLLhhLLLLLLhhLLL".pad_end(51, fill: 'h')
  stays = List.filled_by(story.size, day => Stay { days: day, has_left: story[day] == 'L' })
  expect shown_after(stays, 50) == "38%"
}
