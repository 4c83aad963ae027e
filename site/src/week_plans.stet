// The plans that the chosen date's roster is made from. Each takes a sixth of a second or so, so
// they're made in a worker, and kept.
import time
import worker
import ./invented/logbook
import ./planning
import ./rules/day_plans { DayPlan }
import ./rules/staffing

var made = Map<time.Date, DayPlan>()
pub var has_failed = false

pub live date = planning.chosen?.day.date
live needed = @date.map(it => day_plans.days_needed(planning.bookings, planning.typed, it)) else []
live missing = @needed.first_where(day => not @made.has(day.date))

// This is none until they've all been made.
pub live booked = if @missing is none {
  some(@needed.filter_map(day => @made.get(day.date)))
} else {
  none
}

task make_plans {
  // Inventing the same records again there costs the page less than sending it a copy would.
  var history = await worker.keep(() => logbook.recorded_days()) else {
    @has_failed = true
    return
  }

  loop {
    await until @missing is not none
    day = @missing else continue
    guests = day.guest_count()
    plan = await history.run(days => staffing.plan(days, day, u16(guests)))
    @made[day.date] = DayPlan { day, guests, shifts: plan.shifts }
  }
}
