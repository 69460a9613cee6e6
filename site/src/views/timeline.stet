// The controls that choose a day.
import browser
import icons { Icon }
import time
import ../picture/axis { Axis }
import ../picture/geometry { Extent }
import ../picture/pen { extent_of, fresh_pen }
import ../picture/tide_picture { paint_tide }
import ../records
import ../rules/days { date_of }
import ../voyage
import ../words

pub view Timeline() {
  <div class="timeline">
    <button
      class="primary"
      disabled={records.history.first_day() == records.today}
      on.click={voyage.play_or_pause()}
    >
      <Icon name={if voyage.is_playing { icons.pause } else { icons.play }}/>
      if voyage.is_playing { "Pause" } else { "Play the years" }
    </button>
    <Scrubber/>
    <DateField/>
  </div>
}

view Scrubber() {
  var size = Extent { width: 0.0, height: 0.0 }
  live percents = Axis {
    first: records.history.first_day(),
    last: records.today,
    left: 0.0,
    right: 100.0,
  }

  task paint {
    restart on @size, records.history

    await next_draw()
    canvas = document.element("canvas#tide")
    pen = fresh_pen(canvas) else return
    paint_tide(pen, extent_of(canvas), records.history, voyage.tide)
  }

  <div class="scrubber">
    <canvas
      id="tide"
      aria-hidden="true"
      on.mount={ResizeObserver(_ => @size = extent_of(element)).observe(element)}
    ></canvas>
    for milestone in voyage.marked {
      day = milestone.day else continue
      <span class="moon moon-{milestone.occasion.name}" style.left="{@percents.x(day)}%"></span>
    }
    <input
      type="range"
      aria-label="Timeline"
      aria-valuetext={words.long_date(voyage.day)}
      min={records.history.first_day()}
      max={records.today}
      value={voyage.day}
      on.pointerdown={voyage.pause()}
      on.input={voyage.go_to(value)}
    />
  </div>
}

// The field has its own var, since a half-typed year is outside the club's history.
view DateField() {
  var typed: time.Date? = date_of(voyage.day)

  task follow_island {
    restart on voyage.day

    @typed = date_of(voyage.day)
  }

  fn go_if_in_history() {
    day = @typed?.day_number() else return
    if records.history.first_day() <= day <= records.today { voyage.go_to(day) }
  }

  fn go_to_nearest() {
    if @typed is some(date) { voyage.go_to(date.day_number()) }
    @typed = date_of(voyage.day)
  }

  <input
    type="date"
    aria-label="Date shown"
    value={edit @typed}
    on.focus={voyage.pause()}
    on.input={go_if_in_history()}
    on.blur={go_to_nearest()}
    on.keydown.enter={go_to_nearest()}
  />
}
