// The main chart, and the switch between the clocks.
import icons { Icon }
import ../explore
import ../rules/timetable { Alignment, clock_time, prayers }
import ../words
import ./breakdowns { Breakdowns }
import ./brush_layer { BrushLayer }
import ./brush_summary { BrushSummary }
import ./curve { Curve }
import ./day_rows { DayRows }
import ./ruler { Ruler }

pub view Stage() {
  <div id="chart" class="stage dark">
    <div class="charts">
      <ClockSwitch/>
      <Finding/>
      <div class="plot">
        <Curve/>
        <Ruler time_axis={explore.time_axis}/>
        <DayRows/>
        <BrushLayer/>
      </div>
      <p class="caption">
        "The days run down. A speck is a record, and a white line is a prayer. "
        <span class="tally">
          "{curve.records_drawn.with_commas()} records on {explore.shown_days.size.with_commas()} days"
        </span>
        ", whichever way they're aligned."
        if curve.has_hatching {
          " Hatching marks minutes that only some days have, with under a quarter of the guests. That's too few for a rate, but their records still count."
        }
      </p>
    </div>
    <aside aria-label="In the brush">
      <BrushSummary/>
      <Breakdowns/>
    </aside>
  </div>
}

view ClockSwitch() {
  <div class="switch" role="group" aria-label="Align the days by">
    <div class="pair">
      <Choice alignment={clock_time}><Icon name={icons.clock}/>"Clock time"</Choice>
      <Choice alignment={:nearest_prayer}><Icon name={icons.moon_star}/>"Prayer time"</Choice>
    </div>
    <div class="singles">
      <span>"or minutes from"</span>
      for prayer in prayers {
        <Choice alignment={:from(prayer)}>{prayer.label}</Choice>
      }
    </div>
  </div>
}

view Choice(alignment: Alignment, children: view()) {
  <button
    class="plain"
    aria-pressed={explore.alignment == alignment}
    on.click={explore.align(alignment)}
  >
    children()
  </button>
}

view Finding() {
  <p class="finding" role="status">
    "In {words.alignment(explore.alignment)}, demand peaks at "
    <strong>{curve.highest.to_fixed(1)}</strong>
    " an hour per 100 guests. "
    if explore.alignment == clock_time {
      "In prayer time, the same records peak at "
      <strong>{curve.highest_by_prayer.to_fixed(1)}</strong> "."
    } else {
      "In clock time, it's " <strong>{curve.highest_by_clock.to_fixed(1)}</strong> "."
    }
  </p>
}
