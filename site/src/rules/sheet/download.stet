// Writes a club as a spreadsheet, with a name, a joining date and a leaving date for each spell.
import csv
import ../club { Club }
import ../days { Day, date_of }
import ../written_date { write_when }

// A row about the club has no name, so it's never mistaken for a member's. Its second cell has one
// of these labels, and its third has the value, if there is one.
pub table Detail | label: Str {
  club_name      | "Club name"
  founders_by    | "Founders joined by"
}

pub fn sheet_of(whole: Club) -> Text {
  // The third column has words only in these rows, and dates below them.
  var top = csv.Writer.for_people(',', columns: [:words, :words, :words])
  top.write_row(["Name", "Joined", "Left"])
  top.write_row(["", Detail.club_name.label, whole.name])

  var out = csv.Writer.for_people(',', columns: [:words])
  out.write_row(["", Detail.founders_by.label, date_cell(whole.founders_by)])
  for member in whole.roll.by_seniority() {
    for spell in member.spells {
      dates = spell.dates()
      out.write_row([member.name, write_when(dates.joined), write_when(dates.left)])
    }
  }

  // Without this mark, Excel garbles accents.
  "\u{feff}" + top.take_text() + out.take_text()
}

fn date_cell(day: Day?) -> Text { day.map(it => "{date_of(it)}") else "" }
