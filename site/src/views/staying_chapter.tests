// The choice between years and decades, which governs the whole chapter.
import test_tabs { BrowserTab, css, wait }
import ../rules/sample { sample_club }
import ./fixtures {
  club_from, layer_names, open_staying, table_rows, three_decades, unknown_leavings,
}

with test_tabs

fn compared(tab: BrowserTab) -> List<Text> { [tab.value("Compare"), tab.value("With")] }

// What follows the choice.

test "by decade, the table and both lists have the founders and each decade that anyone joined in" {
  tab = open_staying(club_from(three_decades))
  expect layer_names(tab) == ["Founders", "1979", "1980", "1984", "1989", "2000"]
  (founders, cards) = (table_rows(tab)[0], tab.texts(css(".group p")))
  expect cards[2..] == ["57% stay over 5 years.", "7 joined, 6 left, 1 still here."]
  tab.click("By decade")
  expect table_rows(tab) == [
    founders,
    "1970s 1 0 100% All left All left 2.0 years 2.0 years",
    "1980s 4 0 75% 50% 25% 3.0 years 12.0 years",
    "2000s 1 1 100% 100% 100% Not yet 27.2 years",
  ]
  expect compared(tab) == ["Founders", "Everyone"] and tab.texts(css(".group p")) == cards
  for side in 0..2 {
    expect tab.texts(css(".side-{side} option"))
      == ["Everyone", "Founders", "1970s", "1980s", "2000s"]
  }
}

test "the decades show from a later page of the years" {
  tab = open_staying(sample_club())
  tab.click("Next page")
  tab.click("By decade")
  expect layer_names(tab) == ["Founders", "1970s", "1980s", "1990s", "2000s", "2010s", "2020s"]
}

test "the captions suit the choice" {
  (choice, noun, as_laid, aligned) = each(
    ("By year", "layer", "Each layer starts in its own year.", "A short layer"),
    (
      "By decade",
      "decade",
      "Each decade starts when its first member joined.",
      "A decade with a short row",
    ),
  )
  tab = open_staying(club_from(unknown_leavings))
  tab.click(choice)
  expect tab.has_text(css("figcaption"), as_laid)
  tab.type("Slide the layers", "1")
  expect tab.has_text(css("figcaption"), aligned)
  expect tab.is_visible("Click a {noun} in the picture to compare it.")
  expect tab.texts(css("h2")) == ["How long each intake stayed", "Every {noun}"]
  expect tab.has_text(css(".alert"), "That can skew their {noun}'s figures")
  expect tab.screen().contains("In a small {noun}, one person")
  expect tab.name_of(css("#strata")).starts_with("The {noun}s' staying curves")
}

test "a compared year becomes its decade, and a decade its earliest year" {
  tab = open_staying(club_from(three_decades))
  tab.type("Compare", "1984")
  tab.click("By year")
  expect compared(tab) == ["1984", "Everyone"]
  tab.click("Overlay the curves")
  wait(3s)
  tab.click("By decade")
  expect compared(tab) == ["1980s", "Everyone"]
  expect tab.texts(css(`.sheet [aria-pressed="true"]`)) == ["By decade", "Overlay the curves"]
  expect tab.texts(css(".side-0 p"))
    == ["50% stay over 5 years.", "4 joined, 4 left, 0 still here."]
  tab.type("With", "1970s")
  tab.type(css("#years"), "10")
  tab.click("By year")
  expect compared(tab) == ["1980", "1979"] and tab.value(css("#years")) == "10"
}

test "everyone goes on standing in for an erased year, though its decade has others" {
  tab = open_staying(club_from(three_decades))
  tab.type("Compare", "1989")
  tab.click("Members")
  tab.click("Edit Flo")
  tab.click("Erase")
  tab.click("How long they stayed")
  tab.click("By decade")
  expect compared(tab) == ["Everyone", "Everyone"]
}

// The choice itself, and what it leaves alone.

test "the choice fits a phone" {
  tab = open_staying(club_from(three_decades))
  tab.resize(320, 740)
  for choice in ["By decade", "By year"] {
    tab.click(choice)
    box = tab.bounding_box(choice)
    expect box.x >= 0.0 and box.x + box.width <= 320.0
    expect not tab.overflows_horizontally(css("html"))
  }
}

test "the choice lasts until a reload, and is neither saved nor undone" {
  tab = open_staying(club_from(three_decades))
  saved = tab.stored(:local, "club")
  tab.click("By decade")
  tab.click("Members")
  expect tab.is_disabled("Undo") and tab.stored(:local, "club") == saved
  tab.click("Name and founders")
  tab.type(css("#founders-by"), "1980-01-01")
  tab.click("Save")
  tab.click("How long they stayed")
  expect table_rows(tab) == [
    "Founders 3 0 100% 33% 33% 3.0 years 20.0 years",
    "1980s 3 0 67% 67% 33% 8.0 years 12.0 years",
    "2000s 1 1 100% 100% 100% Not yet 27.2 years",
  ]
  tab.click("Members")
  tab.click("Undo")
  tab.click("How long they stayed")
  expect layer_names(tab) == ["Founders", "1970s", "1980s", "2000s"]
  tab.click("Members")
  tab.click("Redo")
  tab.reload()
  tab.click("How long they stayed")
  expect layer_names(tab) == ["Founders", "1984", "1989", "2000"]
}

test "the island, the roll and the download are the same either way" {
  tab = open_staying(club_from(three_decades))
  [by_year, by_decade] = ["By year", "By decade"].map(choice => {
    tab.click("How long they stayed")
    tab.click(choice)
    tab.click("Island")
    island = tab.screen()
    tab.click("Members")
    tab.click("Download")
    (island, table_rows(tab), tab.downloads().last()?.text())
  }) else panic("there are two choices")

  expect by_year == by_decade and tab.downloads().size == 2
}
