// The figures behind each layer's curve.
import fields
import extra/data_table { column }
import ../rules/cohorts { Cohort }
import ../rules/days { days_in }
import ../words

// `place` counts from the oldest layer, so that the founders sort before any year.
data LayerRow {
  place: Int,
  layer: Text,
  joined: Int,
  here: Int,
  after_1: Int?,
  after_5: Int?,
  after_10: Int?,
  half_gone: Int?,
  longest: Int,
}

pub LayerRow is fields.Fields

fn row_of(place: Int, cohort: Cohort) -> LayerRow {
  curve = cohort.curve
  LayerRow {
    place,
    layer: cohort.intake.label(),
    joined: curve.stays.size,
    here: curve.stays.count(stay => not stay.has_left),
    after_1: curve.share_after(days_in(1)),
    after_5: curve.share_after(days_in(5)),
    after_10: curve.share_after(days_in(10)),
    half_gone: curve.half_gone_after(),
    longest: curve.length,
  }
}

fn LayerRow.share_text(self, share: Int?) -> Text {
  known = share else return if @here == 0 { "All left" } else { "Too soon" }
  words.percent(known)
}

pub view StayingTable(cohorts: [Cohort]) {
  live rows = List.filled_by(cohorts.size, i => row_of(i, cohorts[i]))
  live columns = [
    column("place", "Layer"),
    column("joined", "Joined"),
    column("here", "Still here"),
    column("after_1", "Over 1 year"),
    column("after_5", "Over 5 years"),
    column("after_10", "Over 10 years"),
    column("half_gone", "Half gone after"),
    column("longest", "Longest stay"),
  ]
  live table = data_table.table(@rows, row => row.layer, @columns, default_sort: "place")

  <data_table.Table table={@table} label="Every layer">
    view cell(row, field) {
      match field {
        "place" => <strong>{row.layer}</strong>
        "after_1" => "{row.share_text(row.after_1)}"
        "after_5" => "{row.share_text(row.after_5)}"
        "after_10" => "{row.share_text(row.after_10)}"
        "half_gone" => "{row.half_gone.map(length => words.span(length)) else "Not yet"}"
        "longest" => "{words.span(row.longest)}"
        else => "{@table.cell_text(row, field)}"
      }
    }
  </data_table.Table>
  <data_table.Footer table={@table}/>
}
