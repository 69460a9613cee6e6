// The picture of the sliding layers, with its controls.
import browser
import ../comparison { Arrangement }
import ../picture/geometry { Extent }
import ../picture/pen { extent_of, fresh_pen }
import ../picture/strata { Chart }
import ../picture/strata_picture { paint_strata }
import ../records

table caption(arrangement: Arrangement) -> Str {
  :as_laid => "Each layer begins at full thickness in its own year, and thins as its people leave."
  :aligned => "Now everyone starts together. A short layer may only be young: look for its buds."
  :overlaid => "Each curve is the share who stay that long. It ends where its observations end."
}

pub view StrataChart() {
  var size = Extent { width: 0.0, height: 0.0 }
  live chart = Chart(@size, records.history, comparison.progress)
  live layers = @chart.strata(comparison.layers)

  task paint {
    restart on @chart, @layers

    await next_draw()
    pen = fresh_pen(document.element("canvas#strata")) else return
    paint_strata(pen, @chart, @layers, records.today)
  }

  <figure>
    <div class="stops">
      for choice in Arrangement.all {
        <button aria-pressed={choice == comparison.arrangement} on.click={comparison.glide_to(choice)}>
          {choice.label}
        </button>
      }
      <input
        type="range"
        aria-label="Slide the layers"
        aria-valuetext={comparison.arrangement.label}
        min="0"
        max="2"
        step="0.01"
        value={comparison.progress}
        on.input={comparison.slide_by_hand(value)}
      />
    </div>
    <canvas
      id="strata"
      role="img"
      aria-label="The layers' staying curves, whose figures are in the table below"
      on.mount={ResizeObserver(_ => @size = extent_of(element)).observe(element)}
    ></canvas>
    <figcaption>"{caption(comparison.arrangement)} A bud is someone who's still here."</figcaption>
  </figure>
}
