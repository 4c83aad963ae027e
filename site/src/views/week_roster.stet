// Who takes each place in the chosen date's week.
import icons { Icon }
import time
import ../planning
import ../rules/day_plans { DayPlan, Typed, looks_back, sunday_of }
import ../rules/duties { hours_less_in_ramadan, rest_minutes }
import ../rules/hotel { Service }
import ../rules/roster { Person, Place, Settings }
import ../rules/totals { Totals }
import ../rules/week { Week }
import ../week_plans
import ../words
import ./roster_grid { RosterGrid }
import ./roster_settings { Advice, SettingsFields }
import ./short_shifts { ShortShifts }
import ./tables { download_csv }

pub view WeekRoster() {
  <section id="roster">
    <hgroup>
      <h2>"Roster for the week"</h2>
      <p>"Every shift of that date's week, Sunday to Saturday, joined into people's duties."</p>
    </hgroup>
    <div class="card stack">
      <SettingsFields/>
      if roster_settings.settings is some(settings) {
        <WhenPlanned settings={settings}/>
      } else {
        <Advice/>
      }
      <Rules/>
    </div>
  </section>
}

view WhenPlanned(settings: Settings) {
  if week_plans.date is some(date) {
    if week_plans.booked is some(booked) {
      <PlannedWeek booked={booked} typed={planning.typed} date={date} settings={settings}/>
    } else if week_plans.has_failed {
      <p class="alert warning" role="alert">
        "The week's other dates couldn't be planned. Reload the page to try again."
      </p>
    } else {
      <p class="muted" role="status">"Planning the week's other dates…"</p>
    }
  } else {
    <p class="muted">"There's no roster until there's a plan above."</p>
  }
}

view PlannedWeek(booked: [DayPlan], typed: Typed, date: time.Date, settings: Settings) {
  live week = Week.of(booked, typed, date, settings)
  live first = @week.days[0]
  live last = @week.days[@week.days.size - 1]

  fn download() {
    headings: List<Text> = ["Date", "Islamic date", "Service", "On duty", "Person"]
    download_csv("roster-{@first.date}.csv", [headings] + @week.roster.places().map(line_for))
  }

  <div class="row">
    <h3>
      {words.date(@first.date)}
      if @last != @first { " to {words.date(@last.date)}" }
    </h3>
    <button class="end" on.click={download()}>
      <Icon name={icons.download}/>"Download the week as CSV"
    </button>
  </div>
  <TypedDates plans={@week.days.filter_map(day => typed.get(day.date))}/>
  if looks_back(typed, sunday_of(date)) {
    <p class="alert" role="status">
      "The week before was rostered for this Sunday's bookings. With other guests, anyone who is still resting from its Saturday is passed over."
    </p>
  }
  <div class="columns">
    for service in Service.all {
      <ServiceTotals week={@week} service={service}/>
    }
  </div>
  <RosterGrid week={@week}/>
  <ShortShifts crews={@week.roster.short_of_staff()}/>
}

view TypedDates(plans: [DayPlan]) {
  live named =
    plans.map(it => "{words.date(it.day.date)} ({it.guests.with_noun("guest", "guests")})")

  if not @named.is_empty() {
    <p class="typed-dates">"This roster uses the typed guests of {words.listed(@named, "")}."</p>
  }
}

fn line_for(place: Place) -> List<Text> {
  shift = place.shift
  [
    "{shift.date}",
    words.islamic_date(shift.islamic),
    shift.service.label,
    words.times_on(shift.date, shift.start, shift.end),
    place.number.map(number => words.person(Person { service: shift.service, number }))
      else "Unfilled",
  ]
}

view ServiceTotals(week: Week, service: Service) {
  live sums = Totals.of(week, service)
  (unfilled, under) = (@sums.unfilled_places, @sums.duties_under_shortest)

  <div class="totals {service.name}">
    <h4>{service.label}</h4>
    <dl>
      <div>
        <dt>"People needed"</dt>
        <dd>{@sums.people_needed.with_noun(service.worker, "{service.worker}s")}</dd>
      </div>
      <div><dt>"Hours on duty"</dt><dd>{words.hours(@sums.minutes_on_duty)}</dd></div>
      <div><dt>"Unfilled places"</dt><dd class.danger={unfilled > 0}>"{unfilled}"</dd></div>
      if week.roster.settings.shortest_duty > 0 {
        <div>
          <dt>"Duties under the shortest"</dt>
          <dd class.danger={under > 0}>"{under}"</dd>
        </div>
      }
    </dl>
  </div>
}

view Rules() {
  rest = "{rest_minutes / 60} hours"

  <ul class="rules muted">
    <li>
      "Each person works for one service. Number 1 is off on Sundays, 2 on Mondays, and so on, with 8 on Sundays again."
    </li>
    <li>
      "Shifts with under {rest} between them make one duty, which has its first shift's date. Nobody is in two shifts at once, or has two duties of one date."
    </li>
    <li>
      "From its first start to its last end, a duty lasts at most the longest duty, or {hours_less_in_ramadan} hours less in Ramadan."
    </li>
    <li>
      "When a duty is shorter than the shortest duty, its person stays on standby after its last shift until it has lasted that long, but never past the longest duty, into their day off, or into the {rest} before their next duty."
    </li>
    <li>
      "In time order, each place goes to the lowest number to hand who can take it, or is unfilled. The people needed are the highest number used with no limit."
    </li>
    <li>
      "Nobody takes a Saturday shift that ends under {rest} before their first in the next week."
    </li>
    <li>
      "The rest between two weeks needs the same settings for both. A reload forgets typed guests, which otherwise stay with their date until they're cleared."
    </li>
  </ul>
}
