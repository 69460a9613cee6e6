import ../records
import ../voyage
import ../words

// Each marked day is a button that takes the island there.
pub view MilestoneList() {
  <ol class="milestones" aria-label="Marked days">
    for milestone in voyage.marked {
      <li>
        <button
          class="plain"
          id="go-to-{milestone.occasion.name}"
          aria-current={if milestone.day == voyage.day { "date" } else { "false" }}
          disabled={milestone.day is none}
          on.click={if milestone.day is some(day) { voyage.go_to(day) }}
        >
          <div>
            <span class="moon moon-{milestone.occasion.name}"></span>{milestone.occasion.title}
          </div>
          <div class="when">{words.when_it_was(milestone.range, records.today)}</div>
          <div class="muted">{milestone.story}</div>
        </button>
      </li>
    }
  </ol>
}
