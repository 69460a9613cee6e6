import ./views/island_stage { IslandStage }
import ./views/timeline { Timeline }

view Page() {
  <div class="dark">
    <header class="masthead">
      <h1>"The Ever Renewed Island"</h1>
    </header>
    <main>
      <IslandStage/>
      <Timeline/>
    </main>
  </div>
}
