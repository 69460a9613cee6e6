import ../records
import ./member_form { MemberForm }
import ./member_table { MemberTable }

pub view MembersChapter() {
  <section class="sheet">
    <header class="row">
      <hgroup>
        <h2>{records.club.title()}</h2>
        <p class="muted">"Enter everyone who ever belonged. The roll stays in this browser."</p>
      </hgroup>
    </header>
    <MemberForm/>
    <MemberTable/>
  </section>
}
