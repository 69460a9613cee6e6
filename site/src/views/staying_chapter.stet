import ../comparison
import ../rules/history { Grouping }
import ./comparison_panel { ComparisonPanel }
import ./staying_table { StayingTable }
import ./strata_chart { StrataChart }

pub view StayingChapter() {
  <section class="sheet">
    <header class="row">
      <h2>"How long each intake stayed"</h2>
      <div class="segmented" role="group" aria-label="Group the intakes">
        for choice in Grouping.all {
          <button
            aria-pressed={choice == comparison.grouping}
            on.click={comparison.regroup(choice)}
          >
            {choice.label}
          </button>
        }
      </div>
    </header>
    <div class="comparing">
      <StrataChart/>
      <ComparisonPanel/>
    </div>
  </section>
  <section class="sheet">
    <h2>"Every {comparison.grouping.noun}"</h2>
    <p class="muted prose">
      "The shares are Kaplan–Meier estimates. Someone who's still here counts for as long as they've "
      "stayed so far, and never as a departure. Someone who rejoined counts once, with their spells "
      "added up. In a small {comparison.grouping.noun}, one person makes a large difference."
    </p>
    <StayingTable cohorts={comparison.layers} noun={comparison.grouping.noun}/>
  </section>
}
