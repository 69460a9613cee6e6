import test_tabs { BrowserTab, TestFile, becomes_true, wait }
import ./picture/png_reader { read_png }
import ./rules/club { Club }
import ./rules/days { day_of }
import ./rules/person { Spell }
import ./views/fixtures {
  choir, oars, club_from, open_choir, open_club, three_decades, years_and_months,
}
import ./views/paints { stacked_reeds, waterline_marks }

with test_tabs

fn picture_of(tab: BrowserTab, date: Str) -> TestFile {
  count = tab.downloads().size
  tab.type("Date shown", date)
  tab.click("Save a picture")
  expect becomes_true(10s, () => tab.downloads().size > count)
  tab.downloads()[count]
}

test "the picture is a large PNG that's named for the day shown" {
  picture = picture_of(open_choir(), "2011-10-01")
  expect picture.name == "The Choir 2011-10-01.png"
  expect picture.body.be32(16) == 2400 and picture.body.be32(20) == 1350
}

test "the picture has the reeds of the day shown" {
  set_time_limit(3m)
  (date, founders, others) = each(("2011-10-01", 2, 3), ("2020-09-30", 0, 1))
  picture = read_png(picture_of(open_choir(), date).body)
  painted = stacked_reeds(
    card,
    at => picture.color_at((at.x * 2.0).to_int_clamped(), (at.y * 2.0).to_int_clamped()),
  )
  expect painted == (founders, others)
}

test "the picture's waterline doesn't cross the four digits of a label" {
  set_time_limit(3m)
  picture = read_png(picture_of(open_club(club_from(three_decades)), "2027-03-01").body)
  marks = waterline_marks(
    card,
    3,
    at => picture.color_at((at.x * 2.0).to_int_clamped(), (at.y * 2.0).to_int_clamped()),
  )
  expect marks == (4, 1)
}

// Hal leaves at midnight, so today's date, headcount and island are all different the second time.
test "a day's picture and caption are the same when they're saved a day later" {
  var club = choir()
  club.roll.add("Hal", Spell { joined: day_of(2026, 3, 2), left: day_of(2027, 3, 2) })
  tab = open_club(club)
  on_the_day = picture_of(tab, "2027-03-01")
  tab.click("Members")
  wait(16h)
  tab.click("Island")
  are_same = ["2027-03-01", "2027-03-02"].map(date => picture_of(tab, date).body == on_the_day.body)
  expect are_same == [true, false]
}

// The founders' color never changes, so only the caption can differ.
test "the caption tells apart two days that have the same island" {
  tab = open_choir()
  is_same = picture_of(tab, "2010-03-02").body == picture_of(tab, "2010-03-03").body
  expect not is_same
}

test "a long name stays inside the picture's margins" {
  set_time_limit(3m)
  name = "The Royal Tunbridge Wells and District Amateur Operatic and Dramatic Society, Kent"
  picture = read_png(picture_of(open_club(Club { ..choir(), name }), "2011-10-01").body)
  is_inked = List.filled_by(2400, x => picture.color_at(x, 106).r > 230)
  expect is_inked[2200..2320].has(true) and not is_inked[2330..].has(true)
}

type ReadCaption { lines: List<Text> = [] }

ReadCaption is Caption {
  fn write(edit self, _pen: Pen, text: Str, _at: Point, _color: Str) { @lines.push(text) }
}

// Di joins between these two days, so a headcount from the day before or after is wrong for one.
test "the caption gives the club's name, the day shown and that day's headcount"
    with Caption = ReadCaption {} {
  set_time_limit(3m)
  tab = open_club(oars())
  for date in ["2002-01-01", "2001-12-31"] { _ = picture_of(tab, date) }

  expect Caption.lines == [
    "Oars, Old & New",
    "January 1, 2002 · 4 members, 2 of them founders",
    "Oars, Old & New",
    "December 31, 2001 · 3 members, 2 of them founders",
  ]
}

test "the caption says when its headcount is in doubt" with Caption = ReadCaption {} {
  set_time_limit(3m)
  tab = open_club(club_from(years_and_months))
  for date in ["1985-07-01", "1986-01-01"] { _ = picture_of(tab, date) }

  expect Caption.lines == [
    "Your club",
    "July 1, 1985 · About 3 members, 1 of them a founder",
    "Your club",
    "January 1, 1986 · 3 members, 1 of them a founder",
  ]
}
