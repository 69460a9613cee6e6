// The figures behind each layer's curve.
import fields
import extra/data_table { column }
import ../rules/cohorts { Cohort }
import ../rules/days { days_in }
import ../words

// `place` counts from the oldest layer, so that the founders sort before any year.
data LayerRow {
  place: Int,
  layer: Text,
  joined: Int,
  here: Int,
  left_out: Int,
  after_1: Int?,
  after_5: Int?,
  after_10: Int?,
  half_gone: Int?,
  is_half_gone: Bool,
  longest: Int?,
}

pub LayerRow is fields.Fields

fn row_of(place: Int, cohort: Cohort) -> LayerRow {
  (staying, curve) = (cohort.staying, cohort.staying.curve)
  LayerRow {
    place,
    layer: cohort.intake.label(),
    joined: staying.joined,
    here: staying.here,
    left_out: staying.left_out,
    after_1: curve?.share_to_show(days_in(1)),
    after_5: curve?.share_to_show(days_in(5)),
    after_10: curve?.share_to_show(days_in(10)),
    half_gone: if staying.half_gone() is :after(days) { days } else { none },
    is_half_gone: staying.half_gone() != :not_yet,
    longest: curve?.length,
  }
}

fn LayerRow.share_text(self, share: Int?) -> Text {
  if share is some(known) { return words.percent(known) }
  if @left_out > 0 { "Not known" } else if @here == 0 { "All left" } else { "Too soon" }
}

fn span_text(length: Int?) -> Text { length.map(days => words.span(days)) else "Not known" }

pub view StayingTable(cohorts: [Cohort], noun: Str) {
  live rows = List.filled_by(cohorts.size, i => row_of(i, cohorts[i]))
  live leaves_some_out = cohorts.any(cohort => cohort.staying.left_out > 0)
  live columns = [
    column("place", "Layer"),
    column("joined", "Joined"),
    column("here", "Still here"),
    column("left_out", "Left out"),
    column("after_1", "Over 1 year"),
    column("after_5", "Over 5 years"),
    column("after_10", "Over 10 years"),
    column("half_gone", "Half gone after"),
    column("longest", "Longest stay"),
  ].filter(it => it.field != "left_out" or @leaves_some_out)
  live table = data_table.table(@rows, row => row.layer, @columns, default_sort: "place")

  if @leaves_some_out {
    <p class="alert warning prose">
      "Anyone who left on an unknown day is left out of the curves. That can skew their {noun}'s "
      "figures, since their stays may have been longer or shorter than the rest."
    </p>
  }
  <data_table.Table table={@table} label="Every {noun}">
    view cell(row, field) {
      match field {
        "place" => <strong>{row.layer}</strong>
        "after_1" => "{row.share_text(row.after_1)}"
        "after_5" => "{row.share_text(row.after_5)}"
        "after_10" => "{row.share_text(row.after_10)}"
        "half_gone" if not row.is_half_gone => "Not yet"
        "half_gone" => "{span_text(row.half_gone)}"
        "longest" => "{span_text(row.longest)}"
        else => "{@table.cell_text(row, field)}"
      }
    }
  </data_table.Table>
  <data_table.Footer table={@table}/>
}
