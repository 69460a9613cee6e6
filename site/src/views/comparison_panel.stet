// Two groups' figures, side by side.
import ../comparison { Group }
import ../rules/cohorts { Staying }
import ../rules/days { days_in }
import ../words

const everyone = "Everyone"

pub view ComparisonPanel() {
  <div class="panel">
    for side, group in comparison.groups key side { <GroupCard side={side} group={group}/> }
    if comparison.most_years > 1 {
      <label>
        "Read the curves at {comparison.years.with_noun("year", "years")}"
        <input
          type="range"
          id="years"
          min="1"
          max={comparison.most_years}
          value={comparison.years}
          on.input={comparison.read_at(value)}
        />
      </label>
    }
    <p class="muted">"Click a {comparison.grouping.noun} in the picture to compare it."</p>
  </div>
}

view GroupCard(side: Size, group: Group) {
  // A select can only give back text. No layer has everyone's label, so that picks none.
  fn pick(label: Str) {
    comparison.pick(side, comparison.layers.first_where(it => it.intake.label() == label)?.intake)
  }

  <div class="group side-{side}">
    <label>
      if side == 0 { "Compare" } else { "With" }
      <select value={group.intake?.label() else everyone} on.change={pick(value)}>
        <option value={everyone}>{everyone}</option>
        for label in comparison.layers.map(it => it.intake.label()) {
          <option value={label}>{label}</option>
        }
      </select>
    </label>
    <Estimate staying={group.staying}/>
    (joined, here, left_out) = (group.staying.joined, group.staying.here, group.staying.left_out)
    <p class="muted">
      "{joined} joined, {joined - here} left, {here} still here."
      if left_out > 0 { " {left_out} left out of the curve." }
    </p>
  </div>
}

view Estimate(staying: Staying) {
  <p>
    years = comparison.years.with_noun("year", "years")
    outlook = staying.outlook(days_in(comparison.years))
    <strong>{words.outlook(outlook)}</strong>
    match outlook {
      :share(_) => " stay over {years}."
      :all_left(longest) => " within {words.span(longest)}."
      :too_soon(longest) => " to say. The longest stay so far is {words.span(longest)}."
      :not_known => " how many stay over {years}."
    }
  </p>
}
