import ../rules/cohorts { cohorts_of }
import ../rules/helpers { roll_from }
import ../rules/person { Spell }
import ../rules/roll { Roll }

// This chart has a pixel for each day and for each percent.
fn chart_at(slide: F64, overlay: F64) -> Chart {
  time = Axis { first: 0, last: 1024, left: 0.0, right: 1024.0 }
  Chart { time, top: 0.0, bottom: 100.0, slide, overlay }
}

fn two_layers() -> List<Cohort> {
  var members = Roll()
  members.add("Ann", Spell { joined: 0, left: 300 })
  members.add("Bo", Spell { joined: 400, left: 500 })
  members.add("Cy", Spell { joined: 424 })
  cohorts_of(History(members, none, 1024))
}

test "a layer slides from its own first day to the common beginning, and keeps its length" {
  (slide, start) = each((0.0, 400.0), (0.5, 200.0), (1.0, 0.0))
  steps = chart_at(slide, 0.0).strata(two_layers())[1].trace.steps
  expect steps.map(point => point.x - start) == [0.0, 100.0, 100.0, 600.0]
}

test "a curve steps down at a departure, and ends level at an unfinished stay" {
  [founders, later] = chart_at(1.0, 1.0).strata(two_layers()) else panic("there are two layers")
  expect founders.trace.steps.last() == xy(300.0, 100.0) and founders.trace.shoots.is_empty()
  expect later.trace.steps == [xy(0.0, 0.0), xy(100.0, 0.0), xy(100.0, 50.0), xy(600.0, 50.0)]
  expect later.trace.shoots == [xy(600.0, 50.0)]
}

test "a point picks its row, or the nearest curve" {
  (rows, curves) = (chart_at(1.0, 0.0), chart_at(1.0, 1.0))
  expect rows.layer_at(rows.strata(two_layers()), xy(295.0, 20.0)) == Intake.year(1971)
  expect curves.layer_at(curves.strata(two_layers()), xy(295.0, 20.0)) == Intake.founders
}

test "a layer whose people are all left out has no row" {
  cohorts = cohorts_of(History(roll_from("Ann,1970,?\nBo,1971,"), none, 1024))
  expect chart_at(1.0, 0.0).strata(cohorts).map(it => it.intake) == [Intake.year(1971)]
}
