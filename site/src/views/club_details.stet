// The dialog for the club's name, and for who counts as a founder.
import widgets/dialog { AlertDialog }
import ../records
import ../rules/days { date_of }

pub view ClubDetails(on.close) {
  var name = records.club.name
  var founders_by = records.club.founders_by.map(day => date_of(day))

  <AlertDialog aria-labelledby="details-title" on.close={on.close()}>
    <form
      on.submit={
        records.set_details(@name, @founders_by?.day_number())
        on.close()
      }
    >
      <h2 id="details-title">"Name and founders"</h2>
      <label>"The club's name" <input autocomplete="off" value={edit @name}/></label>
      <label>
        "The founders had all joined by"
        <input type="date" id="founders-by" value={edit @founders_by}/>
        <small>
          "Leave this blank, and the founders are those who joined on the very first day."
        </small>
      </label>
      <footer>
        <button type="button" on.click={on.close()}>"Cancel"</button>
        <button class="primary">"Save"</button>
      </footer>
    </form>
  </AlertDialog>
}
