import ./brush
import ./views/planner { Planner }
import ./views/seasons { Seasons }
import ./views/stage { Stage }
import ./views/verdicts { Verdicts }
import ./views/week_roster { WeekRoster }

view Page() {
  <main class="flow" on.keydown.escape={if not event.in_text_field { brush.escape() }}>
    <header>
      <hgroup>
        <h1>"Two Clocks"</h1>
        <p>"A Mecca hotel runs on the wall clock and on five prayers that drift against it."</p>
      </hgroup>
      <nav aria-label="Sections">
        <a href="#clocks">"Which clock"</a>
        <a href="#years">"Season by season"</a>
        <a href="#staffing">"Staffing"</a>
        <a href="#roster">"Roster"</a>
      </nav>
    </header>
    <Stage/>
    <Verdicts/>
    <Seasons/>
    <Planner/>
    <WeekRoster/>
    <footer class="muted">
      "The hotel, its guests and its records are invented. The timetables and the Islamic dates are only plausible, so don't pray or travel by them."
    </footer>
  </main>
}
