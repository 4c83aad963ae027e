// What's in the brush, in words and figures.
import widgets/range_slider { Range }
import ../brush
import ../explore
import ../rules/axis { Axis }
import ../rules/rates
import ../rules/spans { Span, slot_minutes }
import ../words

live total = rates.measure(brush.days, explore.chosen)

pub view BrushSummary() {
  <div class="summary">
    <div class="title">
      <h2>
        if brush.span is some(span) { {words.span(span)} } else { "The whole day" }
      </h2>
      if brush.span is not none {
        <button class="small" aria-label="Clear the brush" on.click={brush.set(none)}>
          "Clear"
        </button>
      }
    </div>
    <div class="detail">
      if brush.span is some(span) {
        <Edges span={span} key={span.anchor}/>
        <p class="drift">{drift(span)}</p>
      } else {
        <p>
          "Click a peak, or drag across the chart, to see which floors, services and days are in it."
        </p>
      }
    </div>
    <dl>
      <div><dt>"records"</dt><dd>{@total.records.with_commas()}</dd></div>
      <div><dt>"a day per 100 guests"</dt><dd>{words.rate(@total)}</dd></div>
    </dl>
  </div>
}

fn drift(span: Span) -> Text {
  if span.anchor == :midnight { return "Starts at the same clock time every day." }
  starts = explore.shown_days.filter_map(day => span.by_clock(day.timetable)?.from)
  (some(earliest), some(latest)) =
    (starts.min(), starts.max()) else return "None of these days has those minutes."
  "Starts between {words.clock(earliest)} and {words.clock(latest)} by the clock."
}

// A slider for the brush's edges, for a keyboard or a finger.
view Edges(span: Span) {
  var edges = Range { low: span.from, high: span.to }
  live lane = Axis(explore.days, :from(span.anchor)).lanes[0]

  task follow_brush {
    restart on span

    @edges = Range { low: span.from, high: span.to }
  }

  // The thumbs can meet, but a brush is never empty.
  fn apply() {
    if @edges.low == @edges.high { @edges = Range { low: span.from, high: span.to } }
    brush.set(Span { ..span, from: @edges.low, to: @edges.high })
  }

  <range_slider.Slider
    aria-label="The brush's edges"
    low_label="Start of the brush"
    high_label="End of the brush"
    min={@lane.from}
    max={@lane.to}
    step={slot_minutes}
    value={edit @edges}
    on.input={apply()}
  />
}
