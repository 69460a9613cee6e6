import messages
import ./rules/curve { Share }
import ./rules/helpers { roll_from }
import ./rules/person { Overlap }

with Intl = messages.English {}

test "a share reads as all or none just when it is, and is otherwise rounded" (drawn: Share) {
  half_percent = whole / 200
  edges = [0, 1, half_percent - 1, half_percent]
  for share in edges + edges.map(edge => whole - edge) + [whole - half_percent - 1, drawn] {
    nearest = (share + half_percent) / (whole / 100)
    match percent(share) {
      "100%" => expect share == whole
      ">99%" => expect nearest == 100 and share != whole
      "<1%" => expect nearest == 0 and share != 0
      "0%" => expect share == 0
      shown => expect shown == "{nearest}%"
    }
  }
}

test "an empty island may be in doubt too" {
  nobody = Census { members: 0, founders: 0 }
  expect headcount(nobody, false) == "No members" and headcount(nobody, true) == "About 0 members"
}

test "within a sentence, an unknown leaving is an unknown day" {
  ann = roll_from("Ann,1982,?\nAnn,1990,1995\nAnn,2001,").people.values()[0]
  expect ann.spells.map(spell_dates)
    == ["from 1982 to an unknown day", "from 1990 to 1995", "since 2001"]
  expect remarks(ann, ann.spells[2].joined)
    == "Left on an unknown day, rejoined 1990. Left 1995, rejoined 2001."
  expect advice(:overlap(Overlap { name: "Ann", existing: ann.spells[0] }))
    == "Ann is already down as a member from 1982 to an unknown day."
  expect as_given(:unknown) == "Unknown"
}
