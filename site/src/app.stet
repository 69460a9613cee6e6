import ./records
import ./views/island_stage { IslandStage }
import ./views/milestone_list { MilestoneList }
import ./views/roll_call { RollCall }
import ./views/timeline { Timeline }

view Page() {
  <div class="dark">
    <header class="masthead">
      <h1>"The Ever Renewed Island"</h1>
    </header>
    <main>
      if records.is_unreadable {
        <p class="alert warning" role="alert">
          "The club that was saved in this browser couldn't be read, so this is the sample."
        </p>
      }
      <IslandStage/>
      <Timeline/>
      <MilestoneList/>
      <RollCall/>
    </main>
  </div>
}
