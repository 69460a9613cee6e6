import icons { Icon }
import ../records
import ../rules/sheet/download { sheet_of }
import ./club_details { ClubDetails }
import ./member_form { MemberForm }
import ./member_table { MemberTable }
import ./sheet_import { SheetImport }

fn download_roll() {
  sheet = sheet_of(records.club)
  Files.download(Files.from_bytes("{records.club.title()}.csv", "text/csv", sheet))
}

pub view MembersChapter() {
  var shows_details = false
  var shows_import = false

  <section class="sheet">
    <header class="row">
      <hgroup>
        <h2>{records.club.title()}</h2>
        <p class="muted">
          if records.club.is_sample {
            "These people are made up. Try changing them, or choose “Start your own”."
          } else {
            "Enter everyone who ever belonged. The roll stays in this browser."
          }
        </p>
      </hgroup>
      <div class="row end">
        <button class="ghost" disabled={not records.can_undo} on.click={records.step_back()}>
          <Icon name={icons.undo_2}/>"Undo"
        </button>
        <button class="ghost" disabled={not records.can_redo} on.click={records.step_forward()}>
          <Icon name={icons.redo_2}/>"Redo"
        </button>
        <button on.click={@shows_details = true}>"Name and founders"</button>
        <button on.click={@shows_import = true}>
          <Icon name={icons.clipboard_paste}/>"Import"
        </button>
        <button on.click={download_roll()}><Icon name={icons.download}/>"Download"</button>
      </div>
    </header>
    <MemberForm/>
    <MemberTable/>
  </section>
  if @shows_import { <SheetImport on.close={@shows_import = false}/> }
  if @shows_details { <ClubDetails on.close={@shows_details = false}/> }
}
