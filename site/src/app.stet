import ./records
import ./views/island_stage { IslandStage }
import ./voyage

view Page() {
  <div class="dark">
    <header class="masthead">
      <h1>"The Ever Renewed Island"</h1>
    </header>
    <main>
      <IslandStage/>
      <input
        type="range"
        aria-label="Timeline"
        min={records.history.first_day()}
        max={records.today}
        value={voyage.day}
        on.input={voyage.go_to(value)}
      />
    </main>
  </div>
}
