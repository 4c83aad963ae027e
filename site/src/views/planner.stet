// Staffing times for a chosen date. The plan is for the whole hotel, whatever is brushed or
// filtered.
import icons { Icon }
import time
import ../explore
import ../invented/logbook
import ../planning { today }
import ../rules/calendar { Month }
import ../rules/hotel { Day }
import ../rules/staffing { Plan }
import ../words
import ./shift_table { ShiftTable }
import ./timeline { Timeline }

table Occasion | label: Str         | month: Month | day: Int {
  first_fast   | "First of Ramadan" | :ramadan     | 1
  last_ten     | "27 Ramadan"       | :ramadan     | 27
  arafah       | "Day of Arafah"    | :dhul_hijjah | 9
}

// Returns the next one from today, or else the last one in the almanac.
fn date_of(occasion: Occasion) -> time.Date {
  now = today()
  all = planning.bookings.filter(
    it => it.islamic.month == occasion.month and it.islamic.day == occasion.day
  )
  all.first_where(it => it.date >= now)?.date else all[all.size - 1].date
}

pub view Planner() {
  <section id="staffing">
    <hgroup>
      <h2>"Staffing for a date"</h2>
      <p>
        "The whole hotel's peaks on days like this one, moved to its own prayer times and scaled to its guests."
      </p>
    </hgroup>
    <div class="card stack">
      <Controls/>
      if planning.chosen is some(chosen) {
        <DatePlan day={chosen.day} guests={chosen.guests} plan={chosen.plan}/>
      } else if planning.day is not none {
        <p class="alert warning" role="alert">
          "Enter a number of guests from 0 to {logbook.beds}, or leave it blank to use the bookings."
        </p>
      } else {
        <p class="alert warning" role="alert">
          "Choose a date from {words.date(planning.first_date)} to {words.date(planning.last_date)}."
        </p>
      }
    </div>
  </section>
}

view Controls() {
  // Only a field that's tied to a var reports a half-typed date, which has to take the plan away.
  var date_in_field = planning.date

  fn go_to(date: time.Date?) {
    @date_in_field = date
    planning.go_to(date)
  }

  <div class="controls">
    <div class="stepper">
      <label>
        "Date"
        <input
          type="date"
          min="{planning.first_date}"
          max="{planning.last_date}"
          value={edit @date_in_field}
          on.input={planning.go_to(@date_in_field)}
        />
      </label>
      <button
        class="icon"
        aria-label="The day before"
        disabled={planning.day is none or planning.date == planning.first_date}
        on.click={go_to(planning.date?.plus_days(-1))}
      >
        <Icon name={icons.chevron_left}/>
      </button>
      <button
        class="icon"
        aria-label="The day after"
        disabled={planning.day is none or planning.date == planning.last_date}
        on.click={go_to(planning.date?.plus_days(1))}
      >
        <Icon name={icons.chevron_right}/>
      </button>
    </div>
    <label>
      "Guests that night"
      <input
        inputmode="numeric"
        placeholder={planning.day.map(day => "{day.guest_count()} booked")}
        value={planning.entry}
        on.input={planning.enter_guests(value)}
      />
    </label>
    <div class="jumps">
      <button on.click={go_to(today())}>"Today"</button>
      for occasion in Occasion.all {
        <button on.click={go_to(date_of(occasion))}>{occasion.label}</button>
      }
    </div>
  </div>
}

view DatePlan(day: Day, guests: u16, plan: Plan) {
  <h3>"{words.islamic_date(day.islamic)} " <small class="muted">{words.date(day.date)}</small></h3>
  <Totals plan={plan} date={day.date} guests={guests}/>
  <Timeline times={day.timetable} shifts={plan.shifts}/>
  <ShiftTable shifts={plan.shifts} date={day.date}/>
}

view Totals(plan: Plan, date: time.Date, guests: Int) {
  <dl class="stats">
    <div><dt>"Guests"</dt><dd>"{guests}"</dd></div>
    <div><dt>"Staff hours"</dt><dd>{(F64(plan.staff_minutes()) / 60.0).to_fixed(1)}</dd></div>
    <div><dt>"Most staff at once"</dt><dd>"{staffing.most_on_duty(plan.shifts)}"</dd></div>
    <div>
      <dt>"Days learned from"</dt>
      <dd>"{plan.days_learned_from}"</dd>
      if plan.days_sized_from < plan.days_learned_from {
        <dd class="muted">"Only {plan.days_sized_from} set the size"</dd>
      }
    </div>
    if explore.days.first_where(it => it.date == date) is some(past) {
      <div>
        <dt>"That day's demand in shift hours"</dt>
        <dd>"{words.percent(plan.covered(past.records), past.records.size)}%"</dd>
      </div>
    }
  </dl>
}
