// The figures behind each layer's curve.
import fields
import extra/data_table { column }
import ../rules/cohorts { Cohort, HalfGone, Outlook }
import ../rules/days { days_in }
import ../words

// A column is sorted by its `number`, and shows its `text`.
data Figure { number: Int?, text: Text }

// `place` counts from the oldest layer, so that the founders sort before any year.
data LayerRow {
  place: Int,
  layer: Text,
  joined: Int,
  here: Int,
  left_out: Int,
  after_1: Figure,
  after_5: Figure,
  after_10: Figure,
  half_gone: Figure,
  longest: Figure,
}

pub LayerRow is fields.Fields

fn row_of(place: Int, cohort: Cohort) -> LayerRow {
  staying = cohort.staying
  LayerRow {
    place,
    layer: cohort.intake.label(),
    joined: staying.joined,
    here: staying.here,
    left_out: staying.left_out,
    after_1: share_figure(staying.outlook(days_in(1))),
    after_5: share_figure(staying.outlook(days_in(5))),
    after_10: share_figure(staying.outlook(days_in(10))),
    half_gone: half_gone_figure(staying.half_gone()),
    longest: length_figure(staying.curve?.length),
  }
}

fn share_figure(outlook: Outlook) -> Figure {
  Figure {
    number: if outlook is :share(share) { share } else { none },
    text: words.outlook(outlook),
  }
}

fn half_gone_figure(half_gone: HalfGone) -> Figure {
  Figure {
    number: if half_gone is :after(days) { days } else { none },
    text: words.half_gone(half_gone),
  }
}

fn length_figure(length: Int?) -> Figure {
  Figure { number: length, text: length.map(days => words.span(days)) else words.not_known }
}

pub view StayingTable(cohorts: [Cohort], noun: Str) {
  live rows = List.filled_by(cohorts.size, i => row_of(i, cohorts[i]))
  live leaves_some_out = cohorts.any(cohort => cohort.staying.left_out > 0)
  live columns = [
    column("place", "Layer"),
    column("joined", "Joined"),
    column("here", "Still here"),
    column("left_out", "Left out"),
    column("after_1.number", "Over 1 year"),
    column("after_5.number", "Over 5 years"),
    column("after_10.number", "Over 10 years"),
    column("half_gone.number", "Half gone after"),
    column("longest.number", "Longest stay"),
  ].filter(it => it.field != "left_out" or @leaves_some_out)
  live table = data_table.table(@rows, row => row.layer, @columns, default_sort: "place")

  if @leaves_some_out {
    <p class="alert warning prose">
      "Anyone who left on an unknown day is left out of the curves. That can skew their {noun}'s "
      "figures, since their stays may have been longer or shorter than the rest."
    </p>
  }
  <data_table.Table table={@table} label="Every {noun}">
    view cell(row, field) {
      match field {
        "place" => <strong>{row.layer}</strong>
        "after_1.number" => "{row.after_1.text}"
        "after_5.number" => "{row.after_5.text}"
        "after_10.number" => "{row.after_10.text}"
        "half_gone.number" => "{row.half_gone.text}"
        "longest.number" => "{row.longest.text}"
        else => "{@table.cell_text(row, field)}"
      }
    }
  </data_table.Table>
  <data_table.Footer table={@table}/>
}
