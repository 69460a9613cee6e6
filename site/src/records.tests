import json
import test_tabs { BrowserTab, css }
import ./rules/days { day_of }
import ./rules/person { Spell }
import ./views/fixtures { choir, open_choir_roll, saved_club, store_club, table_rows }

with test_tabs

// What a tab can do from a dialog, which may have been open for a while.
table Deed | opener: Str         | button: Str {
  correct  | "Edit Bo"           | "Save"
  erase    | "Edit Bo"           | "Erase"
  retitle  | "Name and founders" | "Save"
  add_rows | "Import"            | "Add 1 row"
}

type Change = bo_returns | bo_is_renamed | cy_is_erased | founders_chosen | club_replaced

fn rename_bo(edit edited: Club, name: Str) {
  spells = copy (edited.roll.find("Bo") else panic("Bo is on the roll")).spells
  edited.roll.remove("Bo")
  for spell in spells { edited.roll.add(name, spell) }
}

fn choir_after(change: Change) -> Club {
  var edited = choir()
  match change {
    :bo_returns => edited.roll.add("Bo", Spell { joined: day_of(2026) })
    :bo_is_renamed => rename_bo(edit edited, "Robert")
    :cy_is_erased => edited.roll.remove("Cy")
    :founders_chosen => edited.founders_by = day_of(2011, 7, 1)
    :club_replaced => edited = Club {}
  }

  edited
}

table conflicts(deed: Deed, change: Change) -> Bool {
  :correct or :erase | :bo_returns or :bo_is_renamed or :club_replaced => true
  :retitle           | :founders_chosen or :club_replaced => true
  _                  | _                                  => false
}

fn prepare(tab: BrowserTab, deed: Deed) {
  tab.click(deed.opener)
  match deed {
    :correct => tab.type("Their name", "Bob")
    :erase => {}
    :retitle => tab.type("The club's name", "Larks")
    :add_rows => tab.paste("Rows", "Hal,2025-01-01")
  }
}

fn carry_out(edit edited: Club, deed: Deed) {
  match deed {
    :correct => rename_bo(edit edited, "Bob")
    :erase => edited.roll.remove("Bo")
    :retitle => edited.name = "Larks"
    :add_rows => edited.roll.add("Hal", Spell { joined: day_of(2025) })
  }
}

test "a dialog adds to what another tab has done, or else is refused and changes nothing" {
  set_time_limit(3m)
  (deed, tab) = (Deed.all[each(0..Deed.all.size)], open_choir_roll())
  for change in Change.all {
    store_club(tab, choir())
    prepare(tab, deed)
    var expected = choir_after(change)
    store_club(tab, expected)
    tab.click(deed.button)
    if not conflicts(deed, change) { carry_out(edit expected, deed) }
    expect saved_club(tab) == expected
    expect tab.has_text(css("body"), "changed in another tab") == conflicts(deed, change)
    if conflicts(deed, change) { tab.click("Cancel") }
  }
}

// These are all the ways to put one club in another's place.
fn replacing_clicks(is_sample: Bool) -> List<List<Text>> {
  if is_sample { return [["Start your own"], ["Import", "Add 1 row"]] }
  [["Change club", "Start a new club"], ["Change club", "Show the sample club"]]
}

fn worked_on_clubs() -> List<Club> {
  var added = sample_club()
  added.roll.add("Real Person", Spell { joined: 0 })
  [choir(), added, Club { ..sample_club(), name: "Larks" }, Club { ..choir(), is_sample: true }]
}

test "a club that has been worked on is never replaced without a yes" {
  set_time_limit(3m)
  tab = open_choir_roll()
  for worked_on in worked_on_clubs() {
    text = json.encode(worked_on)
    tab.store(:local, "club", text)
    for clicks in replacing_clicks(worked_on.is_sample) {
      for target in clicks {
        tab.click(target)
        if target == "Import" { tab.type("Rows", "Hal,2025-01-01") }
      }

      is_kept = tab.stored(:local, "club") == text
      expect is_kept and tab.is_visible("Replace it")
      while tab.count(css("dialog[open]")) > 0 { tab.press("escape") }
      expect tab.stored(:local, "club") == text
    }
  }
}

test "a club that the first version saved is read, and its doubled rejoiner becomes one person" {
  tab = open_choir_roll()
  people = [
    ("ann lee", "Ann Lee", `{"joined":0,"left":365}`),
    ("ann\u{3000}lee", "Ann\u{3000}Lee", `{"joined":730}`),
    ("ann\u{2009}lee", "Ann\u{2009}Lee", `{"joined":1096,"left":1461}`),
  ].map(((filed, name, spell)) => "\"{filed}\":\{\"name\":\"{name}\",\"spells\":[{spell}]}")
  tab.store(
    :local,
    "club",
    `{"name":"Larks","roll":{"people":{` + people.join(",") + `}},"is_sample":false}`,
  )
  tab.reload()
  tab.click("Members")
  expect table_rows(tab) == [
    "Ann Lee Founders Jan 1, 1970 Still here 56.2 Left Jan 1, 1971, rejoined Jan 1, 1972.",
    "Ann Lee* 1973 Jan 1, 1973 Jan 1, 1974 1.0",
  ]
}

// This is how the second version saved these four records, and one more that overlaps Pat's return.
test "a club that was saved with Pat doubled opens with one Pat, spelled as first entered" {
  tab = open_choir_roll()
  people = [
    `"pat o'neil":{"name":"Pat O'Neil","spells":[{"joined":10957,"left":12784}]}`,
    `"pat o’neil":{"name":"Pat O’Neil","spells":[{"joined":14610}]}`,
    `"ann lee-ray":{"name":"Ann Lee-Ray","spells":[{"joined":10957,"left":12784}]}`,
    `"ann lee–ray":{"name":"Ann Lee–Ray","spells":[{"joined":14610}]}`,
    `"pat oʼneil":{"name":"Pat OʼNeil","spells":[{"joined":14975,"left":15340}]}`,
  ]
  roll = `{"stet_version":2,"people":{` + people.join(",") + "}}"
  tab.store(
    :local,
    "club",
    `{"name":"Larks","founders_by":10960,"roll":` + roll + `,"is_sample":false}`,
  )
  tab.reload()
  tab.click("Members")
  expect table_rows(tab) == [
    "Ann Lee-Ray Founders Jan 1, 2000 Still here 22.2 Left Jan 1, 2005, rejoined Jan 1, 2010.",
    "Pat O'Neil Founders Jan 1, 2000 Still here 22.2 Left Jan 1, 2005, rejoined Jan 1, 2010.",
    "Pat OʼNeil* 2011 Jan 1, 2011 Jan 1, 2012 1.0",
  ]
}

test "a club that the third version saved opens as it was, unless someone is doubled" {
  tab = open_choir_roll()
  text = `{"name":"Larks","roll":{"stet_version":3,"people":{`
    + `"ann":{"name":"Ann","spells":[{"joined":10957,"left":12784},{"joined":14610}]},`
    + `"bo":{"name":"Bo","spells":[{"joined":14975,"left":15340}]}}},"is_sample":false}`
  tab.store(:local, "club", text)
  tab.reload()
  tab.click("Members")
  expect table_rows(tab) == [
    "Ann Founders Jan 1, 2000 Still here 22.2 Left Jan 1, 2005, rejoined Jan 1, 2010.",
    "Bo 2011 Jan 1, 2011 Jan 1, 2012 1.0",
  ]
  expect json.try_decode<Club>(text.replace(`"Bo"`, `"Ann"`)) is none
}
