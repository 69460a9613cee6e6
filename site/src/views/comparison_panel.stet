// Two groups' figures, side by side.
import ../comparison { Group }
import ../rules/cohorts { Staying }
import ../rules/days { days_in }
import ../words

pub view ComparisonPanel() {
  <div class="panel">
    for side, group in comparison.groups key side { <GroupCard side={side} group={group}/> }
    if comparison.most_years > 1 {
      <label>
        "Read the curves at {comparison.years.with_noun("year", "years")}"
        <input
          type="range"
          id="years"
          min="1"
          max={comparison.most_years}
          value={comparison.years}
          on.input={comparison.read_at(value)}
        />
      </label>
    }
    <p class="muted">"Click a {comparison.grouping.noun} in the picture to compare it."</p>
  </div>
}

view GroupCard(side: Size, group: Group) {
  <div class="group side-{side}">
    <label>
      if side == 0 { "Compare" } else { "With" }
      <select value={group.label} on.change={comparison.pick(side, value)}>
        for label in comparison.labels { <option value={label}>{label}</option> }
      </select>
    </label>
    <Estimate staying={group.staying}/>
    (joined, here, left_out) = (group.staying.joined, group.staying.here, group.staying.left_out)
    <p class="muted">
      "{joined} joined, {joined - here} left, {here} still here."
      if left_out > 0 { " {left_out} left out of the curve." }
    </p>
  </div>
}

view Estimate(staying: Staying) {
  <p>
    years = comparison.years.with_noun("year", "years")
    outlook = staying.outlook(days_in(comparison.years))
    <strong>{words.outlook(outlook)}</strong>
    match outlook {
      :share(_) => " stay over {years}."
      :all_left(longest) => " within {words.span(longest)}."
      :too_soon(longest) => " to say. The longest stay so far is {words.span(longest)}."
      :not_known => " how many stay over {years}."
    }
  </p>
}
