// The picture of the sliding layers, with its controls.
import browser
import ../comparison { Arrangement, Group }
import ../picture/geometry { Extent, xy }
import ../picture/inks
import ../picture/pen { Pen, extent_of, fresh_pen }
import ../picture/strata { Chart }
import ../picture/strata_picture { paint_compared, paint_reading_line, paint_strata }
import ../records
import ../rules/days { days_in }
import ../rules/history { Grouping }

table caption(arrangement: Arrangement, grouping: Grouping) -> Text {
  :as_laid  | :by_year   =>
    "Each layer starts in its own year. From there it shows lengths of stay, not dates."
  :as_laid  | :by_decade => {
    "Each decade starts when its first member joined. "
      + "From there it shows lengths of stay, not dates."
  }
  :aligned  | :by_year   => "Now everyone starts together. A short layer may only be young."
  :aligned  | :by_decade =>
    "Now everyone starts together. A decade with a short row may only be recent."
  :overlaid | _          => "Each curve is the share who stay that long. It ends where its observations end."
}

pub view StrataChart() {
  var size = Extent { width: 0.0, height: 0.0 }
  live chart = Chart(@size, records.history, comparison.progress)
  live layers = @chart.strata(comparison.layers)

  task paint {
    restart on @chart, @layers, comparison.grouping, comparison.groups, comparison.years

    await next_draw()
    pen = fresh_pen(document.element("canvas#strata")) else return
    paint_strata(pen, @chart, @layers, comparison.grouping, records.today)
    for side, group in reverse comparison.groups { paint_group(pen, group, inks.sides[side]) }

    paint_reading_line(pen, @chart, days_in(comparison.years))
  }

  // Everyone's curve has no row of its own, so it fades in as the layers are overlaid.
  fn paint_group(pen: Pen, group: Group, color: Str) {
    if @layers.first_where(it => it.intake == group.intake) is some(layer) {
      paint_compared(pen, layer.trace, color, 1.0)
    } else if group.staying.curve is some(curve) {
      whole_height = @chart.trace_of(curve, @chart.time.left, @chart.top, @chart.bottom)
      paint_compared(pen, whole_height, color, @chart.overlay)
    }
  }

  fn compare_layer_at(x: F64, y: F64) {
    intake = @chart.layer_at(@layers, xy(x, y)) else return
    comparison.pick(0, intake)
  }

  <figure>
    <div class="stops">
      for choice in Arrangement.all {
        <button
          aria-pressed={choice == comparison.arrangement}
          on.click={comparison.glide_to(choice)}
        >
          {choice.label}
        </button>
      }
      <input
        type="range"
        aria-label="Slide the layers"
        aria-valuetext={comparison.arrangement.label}
        min="0"
        max="2"
        step="0.01"
        value={comparison.progress}
        on.input={comparison.slide_by_hand(value)}
      />
    </div>
    // allow(a11y): the keyboard picks a layer in the panel beside the picture.
    <canvas
      id="strata"
      role="img"
      aria-label="The {comparison.grouping.noun}s' staying curves, whose figures are in the table below"
      on.mount={ResizeObserver(_ => @size = extent_of(element)).observe(element)}
      on.click={compare_layer_at(event.x, event.y)}
    ></canvas>
    <figcaption>
      "{caption(comparison.arrangement, comparison.grouping)} A bud is someone who's still here."
    </figcaption>
  </figure>
}
