import ../picture/inks { dye_of }
import ../records
import ../rules/island { layers_on }
import ../voyage
import ../words

// The island in words, with the freshest layer first.
pub view RollCall() {
  live layers = layers_on(records.history, voyage.day)

  <section class="sheet">
    <h2>"The reeds on {words.long_date(voyage.day)}"</h2>
    if @layers.is_empty() { <p class="muted">"Nobody was a member on this day."</p> }
    <dl class="roll-call">
      for intake in @layers.keys().reversed() key intake.label() {
        reeds = @layers.get(intake) else continue
        dye = dye_of(intake, voyage.day)
        <div style.border-color="hsl({dye.hue.round()} {dye.saturation.round()}% 60%)">
          <dt>{intake.label()}</dt>
          for who in reeds { <dd>{records.history.people[who].name}</dd> }
        </div>
      }
    </dl>
  </section>
}
