// The plans that the chosen date's roster is made from. Each takes a sixth of a second or so, so
// they're made in a worker, and kept.
import time
import worker
import ../invented/logbook
import ../rules/staffing
import ../rules/week { DayPlan }
import ./planner

var made = Map<time.Date, DayPlan>()
pub var has_failed = false

pub live chosen = planner.chosen.map(it => DayPlan {
  day: it.day,
  shifts: it.plan.shifts,
  has_other_guests: it.guests != it.day.guest_count(),
})

live needed = @chosen.map(it => week.days_needed(planner.bookings, it)) else []
live missing = @needed.first_where(day => not @made.has(day.date))

// This is none until they've all been made.
pub live booked = if @missing is none {
  some(@needed.filter_map(day => @made.get(day.date)))
} else {
  none
}

task make_plans {
  // Inventing the same records again there costs the page less than sending it a copy would.
  var history = await worker.keep(() => logbook.recorded_days()) else {
    @has_failed = true
    return
  }

  loop {
    await until @missing is not none
    day = @missing else continue
    plan = await history.run(days => staffing.plan(days, day, u16(day.guest_count())))
    @made[day.date] = DayPlan { day, shifts: plan.shifts }
  }
}
