// Two groups' figures, side by side.
import ../comparison { Group }
import ../rules/curve { Curve }
import ../rules/days { days_in }
import ../words

pub view ComparisonPanel() {
  <div class="panel">
    for side, group in comparison.groups key side { <GroupCard side={side} group={group}/> }
    if comparison.most_years > 1 {
      <label>
        "Read the curves at {comparison.years.with_noun("year", "years")}"
        <input
          type="range"
          id="years"
          min="1"
          max={comparison.most_years}
          value={comparison.years}
          on.input={comparison.read_at(value)}
        />
      </label>
    }
    <p class="muted">"Click a layer in the picture to compare it."</p>
  </div>
}

view GroupCard(side: Size, group: Group) {
  live stays = group.curve.stays
  live here = @stays.count(stay => not stay.has_left)

  <div class="group side-{side}">
    <label>
      if side == 0 { "Compare" } else { "With" }
      <select value={group.label} on.change={comparison.pick(side, value)}>
        for label in comparison.labels { <option value={label}>{label}</option> }
      </select>
    </label>
    <Estimate curve={group.curve}/>
    <p class="muted">"{@stays.size} joined, {@stays.size - @here} left, {@here} still here."</p>
  </div>
}

view Estimate(curve: Curve) {
  <p>
    years = comparison.years.with_noun("year", "years")
    if curve.share_after(days_in(comparison.years)) is some(share) {
      <strong>{words.percent(share)}</strong> " stay over {years}."
    } else if curve.stays.all(stay => stay.has_left) {
      <strong>"All left"</strong> " within {words.span(curve.length)}."
    } else {
      <strong>"Too soon"</strong> " to say. The longest stay so far is {words.span(curve.length)}."
    }
  </p>
}
