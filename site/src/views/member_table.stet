// The roll, with a row for each person.
import fields
import icons { Icon }
import locale
import time { Date }
import extra/data_table { DataTable, column }
import ../records
import ../rules/days { date_of, days_per_year }
import ../rules/history { History }
import ../rules/person { Person }
import ../rules/stays { stay_of }
import ../words
import ./member_editor { MemberEditor }

data MemberRow { name: Text, layer: Text, joined: Date, left: Date?, years: F64, remarks: Text }
pub MemberRow is fields.Fields

fn row_of(history: History, person: Person) -> MemberRow {
  MemberRow {
    name: person.name,
    layer: history.intake_of(person).label(),
    joined: date_of(person.first_joined()),
    left: person.away_since(history.today).map(day => date_of(day)),
    years: F64(stay_of(person, history.today).days) / days_per_year,
    remarks: words.remarks(person, history.today),
  }
}

pub view MemberTable() {
  var editing: Person? = none
  live rows = records.history.people.map(person => row_of(records.history, person))
  live columns = [
    column("name", "Name"),
    column("layer", "Layer", sortable: false),
    column("joined", "First joined"),
    column("left", "Last left"),
    column("years", "Years in all", searchable: false),
    column("remarks", "Remarks", sortable: false, cell_class: "wrap"),
    data_table.actions_column("Edit"),
  ]
  live table = data_table.table(@rows, row => row.name, @columns, default_sort: "joined")

  <DataTable
    table={@table}
    label="The roll"
    empty="Nobody is on the roll yet. Begin with the founders."
  >
    view cell(row, field) {
      match field {
        "joined" => "{locale.date(row.joined)}"
        "left" if row.left is some(left) => "{locale.date(left)}"
        "left" => <span class="badge success">"Still here"</span>
        "years" => "{row.years.to_fixed(1)}"
        "actions" => {
          <button
            class="ghost icon small"
            aria-label="Edit {row.name}"
            on.click={@editing = records.club.roll.find(row.name)}
          >
            <Icon name={icons.pencil}/>
          </button>
        }
        else => "{@table.cell_text(row, field)}"
      }
    }
  </DataTable>
  if @editing is some(person) {
    <MemberEditor person={person} on.close={@editing = none}/>
  }
}
