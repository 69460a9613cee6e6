// Says when rough dates may have pushed some of the founders out.
import ../voyage
import ./club_details { ClubDetails }

pub view FoundersWarning() {
  var shows_details = false

  fn close_details() {
    @shows_details = false

    // The button that had the focus has gone with the warning.
    if voyage.possible_founders == 0 { Window.focus("go-to-founding") }
  }

  count = voyage.possible_founders

  if count > 0 {
    <div class="founders-warning alert warning">
      <p role="status">
        <strong>
          "{count.with_noun("more person may be a founder", "more people may be founders")}."
        </strong>
        " The dates don't settle who joined first, so these marked days may be wrong."
      </p>
      <button on.click={@shows_details = true}>"Choose the founders' date"</button>
    </div>
  }
  if @shows_details {
    <ClubDetails starts_at_date={true} on.close={close_details()}/>
  }
}
