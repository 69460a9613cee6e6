// The form for entering people one after another.
import widgets/toasts
import ../records
import ../rules/entry { Mistake, TypedDates }
import ../rules/names { tidy }
import ../words
import ./date_entry { DateEntry, DateHints, local_order }

// These are outside the view, so that a look at the island doesn't wipe a half-filled form.
var name = ""
var dates = TypedDates {}

pub view MemberForm() {
  var mistake: Mistake? = none
  live known_name = records.club.roll.find(@name).map(person => copy person.name)

  fn add() {
    done = if @known_name is some(known) { "{known} has rejoined." } else { "Added {tidy(@name)}." }
    records.add_member(@name, @dates.read(local_order())) catch refusal {
      @mistake = refusal
      return
    }

    (@name, @dates, @mistake) = ("", TypedDates {}, none)
    toasts.show(done)
    Window.focus("new-name")
  }

  <form class="member-form" aria-label="Add a member" on.submit={add()} on.input={@mistake = none}>
    <div class="fields">
      <label class="name">
        "Name" <input id="new-name" autocomplete="off" value={edit @name}/>
      </label>
      <DateEntry id="new-joined" label="Joined" text={edit @dates.joined}/>
      <DateEntry id="new-left" label="Left, if they have" text={edit @dates.left}/>
      <button class="primary">
        if @known_name is none { "Add member" } else { "Add their return" }
      </button>
    </div>
    <DateHints spells={[@dates]}/>
    if @mistake is some(refusal) {
      <p class="alert danger" role="alert">{words.advice(refusal)}</p>
    }
    if @known_name is some(known) {
      <p class="muted" role="status">{words.rejoining(known)}</p>
    }
  </form>
}
