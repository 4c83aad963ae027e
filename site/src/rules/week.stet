// The roster of one date's week.
import time
import ./calendar
import ./duties { DatedShift, Duty, dated, duties_in }
import ./hotel { Day, Service }
import ./roster { Crew, Person, Place, Settings, fill, highest_number, shifts_of }
import ./staffing { Shift }

const days_per_week = 7

// `has_other_guests` says that the shifts aren't for the guests who are booked.
pub data DayPlan { day: Day, shifts: List<Shift>, has_other_guests: Bool = false }

// The week before rests just those who start this Sunday by its bookings. Other guests may call for
// other people, so this week then has to see who worked on Saturday.
pub fn DayPlan.looks_back(self) -> Bool { @has_other_guests and @day.weekday() == :sunday }

// Returns the day number of the Sunday that begins the date's week.
fn sunday_of(date: time.Date) -> Int { date.day_number() - Int(calendar.weekday_of(date)) }

fn is_among(day: Day, first: Int, count: Int) -> Bool {
  first <= day.date.day_number() < first + count
}

// The days whose plans the chosen date's roster is made from.
pub fn days_needed(almanac: [Day], chosen: DayPlan) -> List<Day> {
  sunday = sunday_of(chosen.day.date)
  before = if chosen.looks_back() { days_per_week } else { 0 }
  almanac.filter(day => is_among(day, sunday - before, before + days_per_week + 1))
}

// Returns the shifts of `count` days, in the order that they're filled.
fn shifts_from(plans: [DayPlan], first: Int, count: Int) -> List<DatedShift> {
  plans
    .filter(plan => is_among(plan.day, first, count))
    .flat_map(plan => plan.shifts.map(shift => dated(plan.day, shift)))
    .sorted_by(shift => (shift.start, shift.end))
}

// Only the next Sunday's shifts come within 12 hours of this week's. They're filled before the rest
// of their own week, so who takes them doesn't depend on it.
fn crews_for(plans: [DayPlan], sunday: Int, worked: [Crew], settings: Settings) -> List<Crew> {
  next_sunday = fill(shifts_from(plans, sunday + days_per_week, 1), [], settings)
  fill(shifts_from(plans, sunday, days_per_week), worked + next_sunday, settings)
}

fn crews_around(chosen: DayPlan, booked: [DayPlan], settings: Settings) -> List<Crew> {
  sunday = sunday_of(chosen.day.date)
  worked = if chosen.looks_back() {
    crews_for(booked, sunday - days_per_week, [], settings)
  } else {
    []
  }

  plans = booked.map(plan => if plan.day.date == chosen.day.date { chosen } else { plan })
  crews_for(plans, sunday, worked, settings)
}

// `unlimited` has the crews that there would be with everyone to hand.
pub data Week { days: List<Day>, crews: List<Crew>, unlimited: List<Crew> }

// `booked` has the plans of `days_needed` for their bookings, and `chosen` stands in for one.
pub fn Week.of(booked: [DayPlan], chosen: DayPlan, settings: Settings) -> Week {
  sunday = sunday_of(chosen.day.date)
  crews = crews_around(chosen, booked, settings)
  no_limit = Settings { longest_duty: settings.longest_duty }
  Week {
    days: booked.map(plan => plan.day).filter(day => is_among(day, sunday, days_per_week)),
    unlimited: if settings == no_limit { crews } else { crews_around(chosen, booked, no_limit) },
    crews,
  }
}

pub data Schedule { person: Person, duties: List<Duty> }

pub fn Schedule.minutes(self) -> Int { @duties.sum(duty => duty.minutes()) }

// Returns the schedule of each of the service's people who has a duty, from the lowest number up.
pub fn Week.schedules(self, service: Service) -> List<Schedule> {
  var schedules = List<Schedule>()
  for number in 1..=highest_number(@crews, service) {
    person = Person { service, number }
    shifts = shifts_of(@crews, person)
    if not shifts.is_empty() {
      schedules.push(Schedule { person, duties: duties_in(shifts) })
    }
  }

  schedules
}

pub fn Week.people_needed(self, service: Service) -> Int { highest_number(@unlimited, service) }

pub fn Week.minutes_on_duty(self, service: Service) -> Int {
  @schedules(service).sum(schedule => schedule.minutes())
}

pub fn Week.unfilled(self, service: Service) -> Int {
  @crews.filter(crew => crew.shift.service == service).sum(crew => crew.unfilled())
}

pub fn Week.short(self) -> List<Crew> { @crews.filter(crew => crew.unfilled() > 0) }

// Returns every place, by start, then service, then number, with the unfilled ones last.
pub fn Week.places(self) -> List<Place> {
  @crews
    .flat_map(crew => crew.places())
    .sorted_by(it => (it.shift.start, Int(it.shift.service), it.number is none, it.number else 0))
}
