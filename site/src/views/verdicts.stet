// A card for each service, saying which clock it follows and where its peaks are.
import icons { Icon }
import ../brush
import ../explore
import ../rules/contest { Contest, Verdict }
import ../rules/filter { Filter }
import ../rules/hotel { Day, Service }
import ../rules/peaks
import ../rules/spans { Span }
import ../rules/timetable { clock_time }
import ../words

live history_by_service = Filter {}.narrow_by_service(explore.days)

table headline(verdict: Verdict) -> Str {
  :prayers   => "Follows the prayers"
  :clock     => "Follows the clock"
  :too_close => "Too close to call"
  :too_few   => "Too few records to tell"
}

fn peaks_in_order(days: [Day], service: Service) -> List<Span> {
  first = days.first() else return []
  found = peaks.find(days, @history_by_service[Int(service)]).map(peak => peak.span)
  found.sorted_by(span => first.timetable.time_of(span.anchor) + span.from)
}

fn show_on_chart(service: Service, span: Span) {
  explore.show_only(service)
  explore.align(if span.anchor == :midnight { clock_time } else { :nearest_prayer })
  brush.set(span)
  Window.scroll_to("chart")
}

pub view Verdicts() {
  <section id="clocks">
    <hgroup>
      <h2>"Which clock does each demand follow?"</h2>
      <p>
        "The right clock gathers more of the records into its busiest three hours. "
        "This covers {words.floors_and_days(explore.chosen)}."
      </p>
    </hgroup>
    <div class="columns">
      for service in Service.all { <Card service={service}/> }
    </div>
  </section>
}

view Card(service: Service) {
  live spans = peaks_in_order(explore.days_by_service[Int(service)], service)
  live scores = Contest.of(explore.days_by_service[Int(service)], @spans)

  <article class="card {service.name}">
    <h3>{service.label}</h3>
    <p class="verdict">{headline(@scores.verdict())}</p>
    <Score
      label="Clock time"
      count={@scores.by_clock}
      total={@scores.total}
      has_won={@scores.verdict() == :clock}
    />
    <Score
      label="Prayer time"
      count={@scores.by_prayer}
      total={@scores.total}
      has_won={@scores.verdict() == :prayers}
    />
    if @scores.window == :hour {
      <p class="window muted">"By its busiest hour, since three hours were too close to call."</p>
    }
    <p class="lead muted">
      if @spans.is_empty() {
        "No peak stands out."
      } else {
        "Each peak keeps its own clock. Pick one to brush it."
      }
    </p>
    <div class="peaks">
      for i, span in @spans key i {
        <button
          class="plain"
          class.by-prayer={span.anchor != :midnight}
          on.click={show_on_chart(service, span)}
        >
          <Icon name={if span.anchor == :midnight { icons.clock } else { icons.moon_star }}/>
          {words.span(span)}
        </button>
      }
    </div>
  </article>
}

view Score(label: Str, count: Int, total: Int, has_won: Bool) {
  live percent = words.percent(count, total)

  <div class="score" class.won={has_won}>
    <span>{label}</span>
    <span class="track"><span style.width="{@percent}%"></span></span>
    <b>"{@percent}%"</b>
  </div>
}
