// The dates' plans that a week's roster is made from, with typed guests in place of bookings.
import time
import ./calendar
import ./duties { DatedShift, dated, is_dated }
import ./hotel { Day }
import ./staffing { Shift }

pub const days_per_week = 7

// A date's shifts for this many guests.
pub data DayPlan { day: Day, guests: Int, shifts: List<Shift> }

// The plan of each date that has guests typed for it, even if that's the number who are booked.
pub type Typed = Map<time.Date, DayPlan>

// The week before rests just those who start a Sunday by its bookings. Any other number of guests
// may call for other people, so their week then has to see who worked on Saturday.
pub fn looks_back(typed: Typed, sunday: Int) -> Bool {
  typed.any((date, plan) => date.day_number() == sunday and plan.guests != plan.day.guest_count())
}

pub fn as_typed(booked: [DayPlan], typed: Typed) -> List<DayPlan> {
  claim result.size == booked.size
  claim every i, plan in result {
    plan.day == booked[i].day and plan.shifts == (typed.get(plan.day.date) else booked[i]).shifts
  }

  booked.map(plan => DayPlan { ..(typed.get(plan.day.date) else plan), day: plan.day })
}

pub fn DayPlan.dated_shifts(self) -> List<DatedShift> {
  claim result.size == @shifts.size
  claim every i, shift in @shifts { is_dated(result[i], @day, shift) }

  @shifts.map(shift => dated(@day, shift))
}

// Returns the day number of the Sunday that begins the date's week.
pub fn sunday_of(date: time.Date) -> Int {
  // Day 3 is Sunday 4 January 1970.
  claim result <= date.day_number() < result + 7 and result.floor_mod(7) == 3

  date.day_number() - Int(calendar.weekday_of(date))
}

fn is_among(day: Day, first: Int, count: Int) -> Bool {
  first <= day.date.day_number() < first + count
}

pub fn days_of_week(plans: [DayPlan], sunday: Int) -> List<Day> {
  plans.map(plan => plan.day).filter(day => is_among(day, sunday, days_per_week))
}

// The days whose plans this date's roster is made from.
pub fn days_needed(almanac: [Day], typed: Typed, date: time.Date) -> List<Day> {
  sunday = sunday_of(date)
  var before = 0
  while looks_back(typed, sunday - before) { before += days_per_week }
  almanac.filter(day => is_among(day, sunday - before, before + days_per_week + 1))
}

// Returns the shifts of `count` days, in the order that they're filled.
pub fn shifts_from(plans: [DayPlan], first: Int, count: Int) -> List<DatedShift> {
  claim is_permutation(result, planned(plans, first, count)) and is_in_order(result)

  plans
    .filter(plan => is_among(plan.day, first, count))
    .flat_map(plan => plan.dated_shifts())
    .sorted_by(shift => (shift.start, shift.end))
}

pub spec fn planned(plans: [DayPlan], first: Int, count: Int) -> [DatedShift] {
  plans
    .filter(plan => first <= plan.day.date.day_number() < first + count)
    .flat_map(plan => plan.dated_shifts())
}

pub spec fn is_in_order(shifts: [DatedShift]) -> Bool {
  every j in 0..shifts.size {
    every i in 0..j {
      (shifts[i].start, shifts[i].end) <= (shifts[j].start, shifts[j].end)
    }
  }
}
