import ./brush
import ./views/planner { Planner }
import ./views/seasons { Seasons }
import ./views/stage { Stage }
import ./views/verdicts { Verdicts }

view Page() {
  <main class="flow" on.keydown.escape={brush.escape()}>
    <header>
      <hgroup>
        <h1>"Two Clocks"</h1>
        <p>"A Mecca hotel runs on the wall clock and on five prayers that drift against it."</p>
      </hgroup>
    </header>
    <Stage/>
    <Verdicts/>
    <Seasons/>
    <Planner/>
  </main>
}
