// The picture of the island, with its caption.
import browser
import ../frames
import ../picture/geometry { Extent }
import ../picture/island_picture { paint_island }
import ../picture/motion { ease }
import ../picture/pen { extent_of, fresh_pen }
import ../picture/weave { weave_on }
import ../records
import ../voyage
import ../words

const settling_seconds = 0.16

var stage = Extent { width: 0.0, height: 0.0 }

live woven = weave_on(records.history, voyage.day, @stage, voyage.most_members)

fn animate(canvas: HTMLCanvasElement) {
  @stage = extent_of(canvas)
  var shown = @woven, last_frame = 0.0
  loop {
    now = await Window.next_frame()
    @stage = extent_of(canvas)
    is_still = frames.prefers_stillness()
    part = 1.0 - (-frames.seconds_between(last_frame, now) / settling_seconds).exp()
    shown = if is_still { @woven } else { ease(shown, @woven, part) }
    last_frame = now
    pen = fresh_pen(canvas) else return
    paint_island(pen, @stage, voyage.day, shown, if is_still { 0.0 } else { now / 1000.0 })
  }
}

pub view IslandStage() {
  live reeds = @woven.reeds.count(reed => not reed.is_adrift).with_noun("reed", "reeds")
  live layers = @woven.bands.size.with_noun("layer", "layers")
  live adrift = @woven.reeds.count(reed => reed.is_adrift)

  <div class="stage">
    <canvas
      id="island"
      role="img"
      aria-label="An island of {@reeds} in {@layers}, with {@adrift} drifting away"
      on.mount={await animate(element)}
    ></canvas>
    <hgroup class="caption">
      <p class="club-name">{records.club.title()}</p>
      <h2>{words.long_date(voyage.day)}</h2>
      <p class="headcount">{words.headcount(voyage.census)}</p>
      for milestone in voyage.marked
          if milestone.day == voyage.day and milestone.occasion != :today {
        <p class="occasion">{milestone.occasion.title}</p>
      }
    </hgroup>
  </div>
}
