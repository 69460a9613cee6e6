import test_tabs { BrowserTab, TestFile, css }
import ../rules/club { Club }
import ../rules/days { day_of }
import ../rules/person { Spell }
import ../rules/roll { Roll }
import ../rules/sample { sample_club }
import ./fixtures {
  marked_days, oars, open_roll, saved_club, store_club, table_rows, tight_dates, unknown_leavings,
  years_and_months,
}

with test_tabs

fn download(tab: BrowserTab) -> TestFile {
  tab.click("Download")
  tab.downloads().last() else panic("nothing was downloaded")
}

fn import_file(tab: BrowserTab, file: TestFile) {
  tab.click("Import")
  tab.add_file(file.name, "text/csv", file.body)
  tab.drop_files("Rows", [file.name])
  tab.click(css("dialog .primary"))
}

test "a restored club has its name and its founders' days, and one Undo takes it all back" {
  tab = open_roll(oars())
  file = download(tab)
  tab.click("Change club")
  tab.click("Start a new club")
  tab.click("Replace it")
  import_file(tab, file)
  expect marked_days(tab)[1..] == ["January 1, 2004", "January 1, 2010"]
  expect tab.is_visible("Oars, Old & New") and table_rows(tab).size == 4
  tab.click("Undo")
  expect saved_club(tab) == Club {}
}

test "a club with members keeps its own name and founders" {
  var choir = Club { name: "The Choir" }
  choir.roll.add("Eve", Spell { joined: day_of(1999) })
  file = download(open_roll(oars()))
  tab = open_roll(choir)
  import_file(tab, file)
  expect tab.is_visible("The Choir") and table_rows(tab).size == 5
  expect table_rows(tab).filter(row => row.contains("Founders"))
    == ["Eve Founders Jan 1, 1999 Still here 28.2"]
  expect marked_days(tab)[1] == "February 1, 2000"
}

// The rules' tests draw the names, dates and people.
test "a club comes back whole, in place of the sample or of a club with no members" {
  set_time_limit(3m)
  whole = oars()
  original = each(
    whole,
    Club { ..whole, name: "" },
    Club { ..whole, founders_by: none },
    Club { ..whole, roll: Roll() },
    Club {},
  )
  tab = open_roll(original)
  file = download(tab)
  for replaced in [Club {}, Club { name: "Draft", founders_by: day_of(1971) }, sample_club()] {
    store_club(tab, replaced)
    import_file(tab, file)
    expect saved_club(tab) == original
  }
}

// The roll, the marked days and the staying table.
fn all_that_it_says(tab: BrowserTab) -> List<Text> {
  tab.click("Island")
  days = tab.texts(css(".milestones li"))
  tab.click("How long they stayed")
  layers = table_rows(tab)
  tab.click("Members")
  table_rows(tab) + days + layers
}

test "an old club reads the same after a reload or a download, which has no day that's a guess" {
  set_time_limit(3m)
  (lines, written) = each(
    (years_and_months, years_and_months.replace("5/1982", "May 1982")),
    (tight_dates, tight_dates),
    (unknown_leavings, unknown_leavings.replace("?", "Unknown").replace("Deceased", "Unknown")),
  )
  tab = open_roll(Club {})
  tab.click("Import")
  tab.paste("Rows", lines)
  tab.click(css("dialog .primary"))
  said = all_that_it_says(tab)
  tab.reload()
  expect all_that_it_says(tab) == said

  file = download(tab)
  expect file.text().lines()[3..] == written.lines()
  store_club(tab, Club {})
  import_file(tab, file)
  expect all_that_it_says(tab) == said

  tab.click("Import")
  tab.paste("Rows", file.text())
  expect tab.is_visible("Skipping {lines.lines().size} rows already entered.")
  expect tab.is_disabled("Add rows") and tab.count(css(".problems, .rejoiners")) == 0
}
