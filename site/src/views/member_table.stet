// The roll, with a row for each person.
import fields
import icons { Icon }
import time { Date }
import extra/data_table { DataTable, column }
import ../records
import ../rules/days { date_of, days_per_year }
import ../rules/history { History }
import ../rules/person { Person }
import ../rules/stays { stay_of }
import ../rules/when { When }
import ../rules/written_date { write_when }
import ../words
import ./member_editor { MemberEditor }

// `joined` and `left` are the counted days. They only sort the rows, and are never shown or
// searched.
data MemberRow {
  name: Text,
  layer: Text,
  joined: Date,
  left: Date?,
  joined_as_given: Text,
  left_as_given: Text,
  dates_to_search: Text,
  years: F64?,
  remarks: Text,
}

pub MemberRow is fields.Fields

fn row_of(history: History, person: Person) -> MemberRow {
  last_left = person.away_since(history.today)
  joined = person.spells[0].dates().joined
  last_spell = person.spells.first_where(spell => spell.left == last_left)
  left = last_spell?.dates().left else When.blank
  years = F64(stay_of(person, history.today).days) / days_per_year
  MemberRow {
    name: person.name,
    layer: history.intake_of(person).label(),
    joined: date_of(person.first_joined()),
    left: last_left.map(day => date_of(day)),
    joined_as_given: words.as_given(joined),
    left_as_given: words.as_given(left),
    dates_to_search: "{write_when(joined)} {write_when(left)}",
    years: if person.has_unknown_leaving() { none } else { years },
    remarks: words.remarks(person, history.today),
  }
}

pub view MemberTable() {
  var editing: Person? = none
  live rows = records.history.people.map(person => row_of(records.history, person))
  live columns = [
    column("name", "Name", also_shows: ["joined_as_given", "left_as_given", "dates_to_search"]),
    column("layer", "Layer", sortable: false),
    column("joined", "First joined", searchable: false),
    column("left", "Last left", searchable: false),
    column("years", "Years in all", searchable: false),
    column("remarks", "Remarks", sortable: false, cell_class: "wrap"),
    data_table.actions_column("Edit"),
  ]
  live table = data_table.table(@rows, row => row.name, @columns, default_sort: "joined")

  <DataTable
    table={@table}
    label="The roll"
    empty="Nobody is on the roll yet. Begin with the founders."
  >
    view cell(row, field) {
      match field {
        "joined" => "{row.joined_as_given}"
        "left" if row.left is not none => "{row.left_as_given}"
        "left" => <span class="badge success">"Still here"</span>
        "years" => "{row.years?.to_fixed(1) else "Not known"}"
        "actions" => {
          <button
            class="ghost icon small"
            aria-label="Edit {row.name}"
            on.click={@editing = records.club.roll.find(row.name)}
          >
            <Icon name={icons.pencil}/>
          </button>
        }
        else => "{@table.cell_text(row, field)}"
      }
    }
  </DataTable>
  if @editing is some(person) {
    <MemberEditor person={person} on.close={@editing = none}/>
  }
}
