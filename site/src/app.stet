import widgets/dialog
import widgets/tabs
import widgets/toasts
import ./navigation { Chapter }
import ./postcard { Caption, PaintedCaption }
import ./records
import ./views/club_menu { ClubMenu }
import ./views/island_chapter { IslandChapter }
import ./views/members_chapter { MembersChapter }
import ./views/staying_chapter { StayingChapter }

with Caption = PaintedCaption {}

view Page() {
  <div class="dark">
    <header class="masthead">
      <h1>"The Ever Renewed Island"</h1>
      <tabs.Tabs
        id="chapters"
        aria-label="Chapters"
        items={Chapter.all}
        selected={navigation.chapter}
        on.select={navigation.open(value)}
      >
        view label(chapter) { {chapter.label} }
      </tabs.Tabs>
      <ClubMenu/>
    </header>
    <main>
      if records.is_unreadable {
        <p class="alert warning" role="alert">
          "The club that was saved in this browser couldn't be read, so this is the sample."
        </p>
      }
      <tabs.Panel id="chapters">
        match navigation.chapter {
          :members => <MembersChapter/>
          _ if records.history.people.is_empty() => <OpenWater/>
          :island => <IslandChapter/>
          :staying => <StayingChapter/>
        }
      </tabs.Panel>
    </main>
    <dialog.ConfirmDialog/>
    <toasts.ToastList/>
  </div>
}

view OpenWater() {
  <section class="open-water">
    <h2>"Nothing here but open water"</h2>
    <p>"The island begins with its first member."</p>
    <button class="primary" on.click={navigation.open(:members)}>"Enter the members"</button>
  </section>
}
