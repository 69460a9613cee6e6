// The picture of the island, with its caption.
import browser
import icons { Icon }
import ../frames
import ../picture/geometry { Extent, Point, xy }
import ../picture/island_picture { paint_island, paint_spotlight }
import ../picture/motion { ease }
import ../picture/pen { extent_of, fresh_pen }
import ../picture/weave { weave_on }
import ../postcard
import ../records
import ../rules/person { Person }
import ../spotlight
import ../voyage
import ../words
import ./member_finder { MemberFinder }

const settling_seconds = 0.16

var stage = Extent { width: 0.0, height: 0.0 }
var pointer: Point? = none

live woven = weave_on(records.history, voyage.day, @stage, voyage.most_members)
live lit = pointed_at() else spotlight.followed

fn pointed_at() -> Size? { @woven.who_is_at(try @pointer) }

// A click on the water lets go of whoever was followed.
fn follow_reed_at(point: Point) {
  spotlight.follow(@woven.who_is_at(point).map(who => records.history.people[who].name))
}

fn animate(canvas: HTMLCanvasElement) {
  @stage = extent_of(canvas)
  @pointer = none
  var shown = @woven, last_frame = 0.0
  loop {
    now = await Window.next_frame()
    @stage = extent_of(canvas)
    is_still = frames.prefers_stillness()
    part = 1.0 - (-frames.seconds_between(last_frame, now) / settling_seconds).exp()
    shown = if is_still { @woven } else { ease(shown, @woven, part) }
    last_frame = now
    pen = fresh_pen(canvas) else return
    seconds = if is_still { 0.0 } else { now / 1000.0 }
    paint_island(pen, @stage, voyage.day, shown, seconds)
    if @lit is some(who) { paint_spotlight(pen, voyage.day, shown, who, seconds) }
  }
}

pub view IslandStage() {
  live reeds = @woven.reeds.count(reed => not reed.is_adrift).with_noun("reed", "reeds")
  live layers = @woven.bands.size.with_noun("layer", "layers")
  live adrift = @woven.reeds.count(reed => reed.is_adrift)

  <div class="stage">
    // allow(a11y): the keyboard follows a reed through the finder.
    <canvas
      id="island"
      role="img"
      aria-label="An island of {@reeds} in {@layers}, with {@adrift} drifting away"
      class.pointing={pointed_at() is not none}
      on.mount={await animate(element)}
      on.pointermove={if not event.touch { @pointer = xy(event.x, event.y) }}
      on.pointerleave={@pointer = none}
      on.click={follow_reed_at(xy(event.x, event.y))}
    ></canvas>
    <hgroup class="caption">
      <p class="club-name">
        {records.club.title()}
        if records.club.is_sample { <span class="narrow-only">" (made up)"</span> }
      </p>
      <h2>{words.long_date(voyage.day)}</h2>
      <p class="headcount">{words.headcount(voyage.census, voyage.is_in_doubt)}</p>
      for milestone in voyage.marked
          if milestone.day == voyage.day and milestone.occasion != :today {
        // Under a full date, the title alone would pass a counted day off as the real one.
        <p class="occasion">
          {milestone.occasion.title}
          if not milestone.range.is_fixed() {
            " · {words.when_it_was(milestone.range, records.today)}"
          }
        </p>
      }
    </hgroup>
    <div class="tools">
      <MemberFinder/>
      <button on.click={postcard.save()}><Icon name={icons.image_down}/>"Save a picture"</button>
    </div>
    <div class="aside" role="status">
      if @lit is some(who) {
        <NameTag person={records.history.people[who]} is_followed={spotlight.followed == who}/>
      } else {
        <p class="muted">
          "Each reed is a member. Every year's newcomers are laid on top, and those who leave "
          "drift away below. Pick a reed to follow it."
        </p>
      }
    </div>
  </div>
}

view NameTag(person: Person, is_followed: Bool) {
  <div class="name-tag">
    <div>
      <strong>{person.name}</strong>
      if records.history.is_founder(person) { ", a founder" }
      for spell in person.spells key spell.joined {
        <div class="muted">{words.spell_dates(spell)}</div>
      }
    </div>
    if is_followed {
      <button
        class="ghost icon small"
        aria-label="Stop following"
        on.click={spotlight.follow(none)}
      >
        <Icon name={icons.x}/>
      </button>
    }
  </div>
}
