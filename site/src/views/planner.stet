// Staffing times for a chosen date. The plan is for the whole hotel, whatever is brushed or
// filtered.
import icons { Icon }
import time
import ../explore
import ../invented/logbook
import ../rules/calendar { Month }
import ../rules/day_plans { DayPlan, Typed }
import ../rules/hotel { Day }
import ../rules/staffing { Plan }
import ../words
import ./shift_table { ShiftTable }
import ./timeline { Timeline }

table Occasion | label: Str         | month: Month | day: Int {
  first_fast   | "First of Ramadan" | :ramadan     | 1
  last_ten     | "27 Ramadan"       | :ramadan     | 27
  arafah       | "Day of Arafah"    | :dhul_hijjah | 9
}

const mecca_ahead_of_utc = 3h

pub var bookings = logbook.booked_days()
live first_date = @bookings[0].date
live last_date = @bookings[@bookings.size - 1].date

var date: time.Date? = today()

// What's in the guests' field. While it's blank, the plan is for the guests who are booked.
var entry = ""

// Each date that has a good entry, with its plan.
pub var typed: Typed = Map()

live chosen_day = @bookings.first_where(day => day.date == @date)
live chosen_guests = if @chosen_day is some(day) { guests_for(day) } else { none }

// This is none while the date or the guests are mistaken.
pub live chosen = plan_for(@chosen_day, @chosen_guests)

pub data Chosen { day: Day, guests: u16, plan: Plan }

fn plan_for(chosen_day: Day?, chosen_guests: u16?) -> Chosen? {
  (day, guests) = (try chosen_day, try chosen_guests)
  Chosen { day, guests, plan: staffing.plan(explore.days, day, guests) }
}

// Outside the almanac, this is the nearest date that's in it.
fn today() -> time.Date {
  min(max(time.date(Clock.now() + mecca_ahead_of_utc), @first_date), @last_date)
}

fn go_to(chosen: time.Date?) {
  @date = chosen
  recall_entry()
}

fn recall_entry() {
  kept = if @date is some(date) { @typed.get(date) } else { none }
  @entry = kept.map(it => "{it.guests}") else ""
}

// A blank or bad entry also drops what was kept, such as the "24" on the way to "241".
fn keep_entry() {
  if @chosen is some(chosen) and not @entry.is_blank() {
    (day, guests) = (chosen.day, chosen.guests)
    @typed[day.date] = DayPlan { day, guests, shifts: chosen.plan.shifts }
  } else if @date is some(date) {
    _ = @typed.swap_remove(date)
  }
}

// Goes to the next one from today, or else to the last one in the almanac.
fn go_to_next(occasion: Occasion) {
  now = today()
  all = @bookings.filter(
    it => it.islamic.month == occasion.month and it.islamic.day == occasion.day
  )
  go_to(all.first_where(it => it.date >= now)?.date else all[all.size - 1].date)
}

fn guests_for(day: Day) -> u16? {
  count = if @entry.is_blank() { day.guest_count() } else { try @entry.trim().to_int() }

  if count > logbook.beds { none } else { u16.of(count) }
}

pub view Planner() {
  <section id="staffing">
    <hgroup>
      <h2>"Staffing for a date"</h2>
      <p>
        "The whole hotel's peaks on days like this one, moved to its own prayer times and scaled to its guests."
      </p>
    </hgroup>
    <div class="card stack">
      <Controls/>
      if @chosen is some(chosen) {
        <DatePlan day={chosen.day} guests={chosen.guests} plan={chosen.plan}/>
      } else if @chosen_day is not none {
        <p class="alert warning" role="alert">
          "Enter a number of guests from 0 to {logbook.beds}, or leave it blank to use the bookings."
        </p>
      } else {
        <p class="alert warning" role="alert">
          "Choose a date from {words.date(@first_date)} to {words.date(@last_date)}."
        </p>
      }
    </div>
  </section>
}

view Controls() {
  <div class="controls">
    <div class="stepper">
      <label>
        "Date"
        <input
          type="date"
          min="{@first_date}"
          max="{@last_date}"
          value={edit @date}
          on.input={recall_entry()}
        />
      </label>
      <button
        class="icon"
        aria-label="The day before"
        disabled={@chosen_day is none or @date == @first_date}
        on.click={go_to(@date?.plus_days(-1))}
      >
        <Icon name={icons.chevron_left}/>
      </button>
      <button
        class="icon"
        aria-label="The day after"
        disabled={@chosen_day is none or @date == @last_date}
        on.click={go_to(@date?.plus_days(1))}
      >
        <Icon name={icons.chevron_right}/>
      </button>
    </div>
    <label>
      "Guests that night"
      <input
        inputmode="numeric"
        placeholder={@chosen_day.map(day => "{day.guest_count()} booked")}
        value={edit @entry}
        on.input={keep_entry()}
      />
    </label>
    <div class="jumps">
      <button on.click={go_to(today())}>"Today"</button>
      for occasion in Occasion.all {
        <button on.click={go_to_next(occasion)}>{occasion.label}</button>
      }
    </div>
  </div>
}

view DatePlan(day: Day, guests: u16, plan: Plan) {
  <h3>"{words.islamic_date(day.islamic)} " <small class="muted">{words.date(day.date)}</small></h3>
  <Totals plan={plan} date={day.date} guests={guests}/>
  <Timeline times={day.timetable} shifts={plan.shifts}/>
  <ShiftTable shifts={plan.shifts} date={day.date}/>
}

view Totals(plan: Plan, date: time.Date, guests: Int) {
  <dl class="stats">
    <div><dt>"Guests"</dt><dd>"{guests}"</dd></div>
    <div><dt>"Staff hours"</dt><dd>{(F64(plan.staff_minutes()) / 60.0).to_fixed(1)}</dd></div>
    <div><dt>"Most staff at once"</dt><dd>"{staffing.most_on_duty(plan.shifts)}"</dd></div>
    <div>
      <dt>"Days learned from"</dt>
      <dd>"{plan.days_learned_from}"</dd>
      if plan.days_sized_from < plan.days_learned_from {
        <dd class="muted">"Only {plan.days_sized_from} set the size"</dd>
      }
    </div>
    if explore.days.first_where(it => it.date == date) is some(past) {
      <div>
        <dt>"That day's demand in shift hours"</dt>
        <dd>"{words.percent(plan.covered(past.records), past.records.size)}%"</dd>
      </div>
    }
  </dl>
}
