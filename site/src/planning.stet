// The date that's being staffed, and the guests that have been typed for any date.
import time
import ./explore
import ./invented/logbook
import ./rules/day_plans { DayPlan, Typed }
import ./rules/hotel { Day }
import ./rules/staffing { Plan }

const mecca_ahead_of_utc = 3h

pub var bookings = logbook.booked_days()
pub live first_date = @bookings[0].date
pub live last_date = @bookings[@bookings.size - 1].date

pub var date: time.Date? = today()

// What's in the guests' field. While it's blank, the plan is for the guests who are booked.
pub var entry = ""

// A good entry is kept here with its plan, so that the roster needn't make that again.
pub var typed: Typed = Map()

pub live day = @bookings.first_where(it => it.date == @date)
live guests = if @day is some(day) { guests_for(day) } else { none }

pub data Chosen { day: Day, guests: u16, plan: Plan }

// This is none while the date or the guests are mistaken.
pub live chosen = plan_for(@day, @guests)

fn guests_for(day: Day) -> u16? {
  count = if @entry.is_blank() { day.guest_count() } else { try @entry.trim().to_int() }

  if count > logbook.beds { none } else { u16.of(count) }
}

fn plan_for(chosen_day: Day?, chosen_guests: u16?) -> Chosen? {
  (known, count) = (try chosen_day, try chosen_guests)
  Chosen { day: known, guests: count, plan: staffing.plan(explore.days, known, count) }
}

// Outside the almanac, this is the nearest date that's in it.
pub fn today() -> time.Date {
  min(max(time.date(Clock.now() + mecca_ahead_of_utc), @first_date), @last_date)
}

pub fn go_to(date: time.Date?) {
  @date = date
  kept = if date is some(known) { @typed.get(known) } else { none }
  @entry = kept.map(it => "{it.guests}") else ""
}

// A blank or bad entry also drops what was kept, such as the "24" on the way to "241".
pub fn enter_guests(text: Str) {
  @entry = text
  if @chosen is some(Chosen { day, guests, plan }) and not text.is_blank() {
    @typed[day.date] = DayPlan { day, guests, shifts: plan.shifts }
  } else if @date is some(date) {
    _ = @typed.swap_remove(date)
  }
}
