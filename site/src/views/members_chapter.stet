import icons { Icon }
import ../records
import ./club_details { ClubDetails }
import ./member_form { MemberForm }
import ./member_table { MemberTable }

pub view MembersChapter() {
  var shows_details = false

  <section class="sheet">
    <header class="row">
      <hgroup>
        <h2>{records.club.title()}</h2>
        <p class="muted">"Enter everyone who ever belonged. The roll stays in this browser."</p>
      </hgroup>
      <div class="row end">
        <button class="ghost" disabled={not records.can_undo} on.click={records.step_back()}>
          <Icon name={icons.undo_2}/>"Undo"
        </button>
        <button class="ghost" disabled={not records.can_redo} on.click={records.step_forward()}>
          <Icon name={icons.redo_2}/>"Redo"
        </button>
        <button on.click={@shows_details = true}>"Name and founders"</button>
      </div>
    </header>
    <MemberForm/>
    <MemberTable/>
  </section>
  if @shows_details { <ClubDetails on.close={@shows_details = false}/> }
}
