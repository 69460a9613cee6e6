// The dialog for the club's name, and for who counts as a founder.
import widgets/dialog { AlertDialog }
import ../records
import ../rules/club { Details }
import ../rules/days { date_of }
import ../rules/entry { Mistake }
import ../words

pub view ClubDetails(starts_at_date: Bool = false, on.close) {
  var seen = records.club.details()
  var name = @seen.name
  var founders_by = @seen.founders_by.map(day => date_of(day))
  var mistake: Mistake? = none

  fn save() {
    wanted = Details { name: @name, founders_by: @founders_by?.day_number() }
    records.set_details(@seen, wanted) catch refusal {
      @mistake = refusal
      return
    }

    on.close()
  }

  <AlertDialog aria-labelledby="details-title" on.close={on.close()}>
    <form on.submit={save()}>
      <h2 id="details-title">"Name and founders"</h2>
      <label>"The club's name" <input autocomplete="off" value={edit @name}/></label>
      <label>
        "The founders had all joined by"
        <input type="date" id="founders-by" autofocus={starts_at_date} value={edit @founders_by}/>
        <small>
          "Leave this blank, and the founders are those who joined on the very first day."
        </small>
      </label>
      if @mistake is some(refusal) {
        <p class="alert danger" role="alert">{words.advice(refusal)}</p>
      }
      <footer>
        <button type="button" on.click={on.close()}>"Cancel"</button>
        <button class="primary">"Save"</button>
      </footer>
    </form>
  </AlertDialog>
}
