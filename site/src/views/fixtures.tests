// Clubs that are small enough to work out by hand, and ways to open the page on them.
import json
import test_tabs { BrowserTab, css, open_blank_tab }
import ../rules/club { Club }
import ../rules/days { day_of }
import ../rules/helpers { roll_from }
import ../rules/person { Spell }
import ../rules/roll { Roll }

// Ann is a founder who came back for a while, Ed came back and is still here, and Gus has given
// notice.
pub fn choir() -> Club {
  var singers = Roll()
  singers.add("Ann", Spell { joined: day_of(2010, 3, 1), left: day_of(2012, 6, 1) })
  singers.add("Ann", Spell { joined: day_of(2014, 1, 15), left: day_of(2020, 9, 30) })
  singers.add("Bo", Spell { joined: day_of(2010, 3, 1), left: day_of(2015, 5, 1) })
  singers.add("Cy", Spell { joined: day_of(2011, 2, 1), left: day_of(2013, 8, 1) })
  singers.add("Di", Spell { joined: day_of(2011, 7, 1) })
  singers.add("Ed", Spell { joined: day_of(2011, 10, 1), left: day_of(2012, 1, 1) })
  singers.add("Ed", Spell { joined: day_of(2023, 1, 1) })
  singers.add("Flo", Spell { joined: day_of(2011, 11, 15), left: day_of(2019, 5, 15) })
  singers.add("Gus", Spell { joined: day_of(2024, 5, 1), left: day_of(2027, 12, 31) })
  Club { name: "The Choir", roll: singers }
}

// Bo is a founder only because of the chosen date.
pub fn oars() -> Club {
  var rowers = Roll()
  rowers.add("Ann", Spell { joined: day_of(2000), left: day_of(2004) })
  rowers.add("Bo", Spell { joined: day_of(2000, 2, 1), left: day_of(2010) })
  rowers.add("Cy", Spell { joined: day_of(2001) })
  rowers.add("Di", Spell { joined: day_of(2002) })
  Club { name: "Oars, Old & New", founders_by: day_of(2000, 3, 1), roll: rowers }
}

// These are clubs from old books, as the lines of a spreadsheet.
pub const years_and_months = "Ann,1980,1985\nBo,1980,1990\nCy,May 1981,\nDi,5/1982,"

pub const tight_dates = "Ann,1980,1980\nBo,1981,1981-03-01\nCy,1982,1985\nCy,1985-03-01,\nDi,2027,"

pub const unknown_leavings = """
  Ann,2000-01-01,?
  Bo,2000-01-01,2009-01-01
  Cy,2000-01-01,2004-01-01
  Di,2001-01-01,
  Ed,2002-01-01,
  Flo,2003-01-01,Deceased
  """

pub const maybe_outnumbered = """
  Ann,2000-01-01,
  Bo,2000-01-01,unknown
  Cy,2005-01-01,2006-01-01
  Di,2005-06-01,2007-01-01
  """

// Bo joins on the last day of a decade, Cy on the first of the next, and Flo on its last.
pub const three_decades = """
  Ann,1978-01-01,1998-01-01
  Bo,1979-12-31,1981-12-31
  Cy,1980-01-01,1983-01-01
  Di,1984-01-01,1992-01-01
  Ed,1984-06-01,1984-12-01
  Flo,1989-12-31,2001-12-31
  Gus,2000-01-01,
  """

// At five years, the founders have all left, 2002 isn't known, and it's too soon for 2025.
pub const every_kind_of_figure = """
  Ann,2000-01-01,2003-01-01
  Bo,2001-01-01,2013-01-01
  Cy,2001-01-01,2003-01-01
  Di,2002-01-01,?
  Ed,2003-01-01,
  Flo,2025-01-01,
  """

// Each line has a name, a joining and a leaving.
pub fn club_from(lines: Str) -> Club { Club { roll: roll_from(lines) } }

// A page that's already open takes this for another tab's change.
pub fn store_club(tab: BrowserTab, saved: Club) { tab.store(:local, "club", json.encode(saved)) }

// The frames are few, since each one is painted in software.
pub fn open_club(saved: Club, zone: Str = "UTC", language: Str = "en-US") -> BrowserTab {
  tab = open_blank_tab()
  tab.set_time_zone(zone)
  tab.set_language(language)
  tab.set_frame_rate(4)
  store_club(tab, saved)
  tab.visit("/")
  tab
}

pub fn open_choir() -> BrowserTab { open_club(choir()) }

pub fn open_roll(saved: Club) -> BrowserTab {
  tab = open_club(saved)
  tab.click("Members")
  tab
}

pub fn open_choir_roll() -> BrowserTab { open_roll(choir()) }

pub fn import_rows(tab: BrowserTab, lines: Str) {
  tab.click("Import")
  tab.paste("Rows", lines)
  tab.click("Add {lines.lines().size.with_noun("row", "rows")}")
}

pub fn open_staying(saved: Club) -> BrowserTab {
  tab = open_club(saved)
  tab.click("How long they stayed")
  tab
}

pub fn saved_club(tab: BrowserTab) -> Club? {
  json.try_decode<Club>(try tab.stored(:local, "club"))
}

pub fn table_rows(tab: BrowserTab) -> List<Text> { tab.texts(css("tbody tr")) }

pub fn layer_names(tab: BrowserTab) -> List<Text> { tab.texts(css("tbody strong")) }

// This goes back to the roll afterwards.
pub fn marked_days(tab: BrowserTab) -> List<Text> {
  tab.click("Island")
  days = tab.texts(css(".milestones .when"))
  tab.click("Members")
  days[..3]
}
