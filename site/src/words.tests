import messages
import ./rules/curve { Share }

with Intl = messages.English {}

test "a share reads as all or none just when it is, and is otherwise rounded" (drawn: Share) {
  half_percent = whole / 200
  edges = [0, 1, half_percent - 1, half_percent]
  for share in edges + edges.map(edge => whole - edge) + [whole - half_percent - 1, drawn] {
    nearest = (share + half_percent) / (whole / 100)
    match percent(share) {
      "100%" => expect share == whole
      ">99%" => expect nearest == 100 and share != whole
      "<1%" => expect nearest == 0 and share != 0
      "0%" => expect share == 0
      shown => expect shown == "{nearest}%"
    }
  }
}

test "an empty island may be in doubt too" {
  nobody = Census { members: 0, founders: 0 }
  expect headcount(nobody, false) == "No members" and headcount(nobody, true) == "About 0 members"
}
