import test_tabs { css, open_blank_tab }
import ../rules/club { Club }
import ./fixtures { club_from, open_club, saved_club, store_club }

with test_tabs

test "the form, the editor and the import put the day first in German, French and Dutch" {
  set_time_limit(3m)
  tab = open_club(Club {}, language: each("de-DE", "fr-FR", "nl-NL"))
  tab.click("Members")
  tab.type(css("#new-name"), "Bo")
  tab.type("Joined", "03.04.1987")
  tab.type("Left, if they have", "25.04.1987")
  expect tab.texts(css(".date-hints strong"))[0] == "03.04.1987 means April 3, 1987."
  tab.click("Add member")
  expect saved_club(tab) == club_from("Bo,1987-04-03,1987-04-25")

  tab.click("Edit Bo")
  tab.type("Left on", "01.06.1988")
  tab.click("Save")

  tab.click("Import")
  tab.paste("Rows", "Anna;03.04.1987;01.10.1995")
  tab.click("Add 1 row")
  tab.click("Download")
  expect tab.downloads()[0].text().lines()[3..]
    == ["Anna,1987-04-03,1995-10-01", "Bo,1987-04-03,1988-06-01"]
}

test "each language starts with its own order, even one that usually leads with the year" {
  set_time_limit(3m)
  for (order, placeholder, languages) in [
    ("day_first", "dd/mm/yyyy", "en-GB en-AU en-ZA de es-MX it pt-BR sv"),
    ("month_first", "mm/dd/yyyy", "en-US en en-CA es-PR ja zh-CN"),
  ] {
    for language in languages.words() {
      tab = open_blank_tab(browser: language)
      tab.set_language(language)
      store_club(tab, Club {})
      tab.visit("/")
      tab.click("Members")
      expect tab.attribute("Joined", "placeholder") == placeholder
      tab.click("Import")
      expect tab.value("3/4/1987 means") == order
      tab.close()
    }
  }
}
