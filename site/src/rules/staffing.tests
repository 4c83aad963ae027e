import ../invented/habits { Habit }
import ../invented/logbook
import ../views/by_hand
import ../words
import ./calendar { IslamicDate }
import ./examples { at, civil, record, summer_day, winter_day }

// Forty guests make twenty calls, from 30 to 10 minutes before a Fajr at 05:40.
fn history() -> List<Day> { [winter_day(List.filled_by(20, i => record(at(5, 10) + i)))] }

// Each of these two days has 40 guests and 40 calls, from 30 to 10 minutes before its own Fajr.
fn two_seasons() -> List<Day> {
  [
    winter_day(List.filled_by(40, i => record(at(5, 10) + i / 2))),
    Day { ..summer_day(List.filled_by(40, i => record(at(3, 40) + i / 2))), guests: [5; 8] },
  ]
}

fn spring_day() -> Day {
  Day {
    ..winter_day(),
    date: civil("2027-04-14"),
    timetable: Timetable { ..examples.winter, fajr: at(4, 43) },
  }
}

test "a peak is moved to the date's own Fajr, and scaled to its guests" {
  // The peak is from 04:13 to 04:33. Any 15 minutes of it bring 67.5 calls, and a marshal sees
  // to 5.
  expect plan(two_seasons(), spring_day(), 90).shifts == [
    Shift {
      service: :elevator,
      peak: Span { anchor: :fajr, from: -30, to: -10 },
      start: at(4, 0),
      end: at(4, 35),
      expected: 90,
      busiest: 68,
      staff: 14,
    },
  ]
}

test "a shift is staffed for its crest, however quiet the rest of its peak is" {
  // These 40 guests make 6 calls in each five minutes of an hour, and 30 more at half past.
  calls =
    List.filled_by(72, i => record(at(9, 0) + 5 * (i / 6))) + List.filled(30, record(at(9, 30)))
  shifts = plan([winter_day(calls)], spring_day(), 50).shifts
  expect shifts.map(it => (it.peak.minutes(), it.expected, it.busiest, it.staff))
    == [(60, 128, 60, 12)]
}

test "a peak that's shorter than a crest is all crest, and is still seen to before it ends" {
  // In a quarter of an hour, 4 marshals would do.
  shifts = plan([winter_day(List.filled(20, record(at(9, 0))))], spring_day(), 40).shifts
  expect shifts.map(it => (it.peak.minutes(), it.expected, it.busiest, it.staff))
    == [(5, 20, 20, 12)]
}

test "a peak that keeps the clock stays where it is" {
  shifts = plan(history(), spring_day(), 40).shifts
  expect shifts.map(it => (it.start, it.end, it.staff)) == [(300, 330, 3)]
}

test "there are no shifts without guests, or without other days to learn from" {
  expect plan(history(), spring_day(), 0).shifts.is_empty()
  expect plan([], spring_day(), 40).shifts.is_empty()
  expect plan(history(), winter_day(), 40)
    == Plan { shifts: [], days_learned_from: 0, days_sized_from: 0 }
}

test "a date's own records don't even settle which clock a peak keeps" {
  // One other day can't tell the clocks apart, and this date's own rush is before its Fajr.
  own = Day { ..spring_day(), records: List.filled_by(40, i => record(at(4, 13) + i / 2)) }
  expect plan(history() + [own], own, 40) == plan(history(), spring_day(), 40)
}

test "Fridays and Ramadan aren't planned from ordinary days" {
  expect are_alike(winter_day(), summer_day())
  expect not are_alike(winter_day(), Day { ..winter_day(), date: civil("2025-01-17") })
  expect not are_alike(winter_day(), Day {
    ..winter_day(),
    islamic: IslamicDate { year: 1446, month: :ramadan, day: 3 },
  })
}

test "a Friday at Mina takes its times from ordinary Fridays, and its size from its own kind" {
  at_mina = IslamicDate { year: 1446, month: :dhul_hijjah, day: 10 }
  rush = List.filled_by(60, i => record(at(11, 0) + i / 3))
  friday = Day { ..winter_day(rush), date: civil("2025-01-17") }
  mina_friday = Day { ..winter_day(rush[..6]), date: civil("2025-06-06"), islamic: at_mina }
  mina_saturday = Day {
    ..winter_day(List.filled(30, record(at(12, 0)))),
    date: civil("2025-06-07"),
    islamic: at_mina,
  }

  past = [friday, mina_friday, mina_saturday]

  next_friday = plan(past, Day { ..mina_friday, date: civil("2027-05-14") }, 80)
  expect next_friday.shifts.map(it => (it.peak.from, it.peak.to, it.expected)) == [(660, 680, 12)]
  expect next_friday.days_learned_from == 2 and next_friday.days_sized_from == 1
  next_saturday = plan(past, Day { ..mina_saturday, date: civil("2027-05-15") }, 80)
  expect next_saturday.shifts.map(it => (it.peak.from, it.peak.to, it.expected)) == [(720, 725, 60)]
}

test "a shift may begin before midnight" {
  shift = shift_for(:dining, Span { anchor: :midnight, from: 0, to: 30 }, 5, 2, examples.winter)
  expect (shift.start, shift.end, shift.staff) == (-10, 30, 1)
}

test "a plan adds up its shifts" {
  times = examples.winter
  shifts: List<Shift> = [
    shift_for(:dining, Span { anchor: :midnight, from: 480, to: 540 }, 30, 7, times),
    shift_for(:laundry, Span { anchor: :midnight, from: 530, to: 590 }, 16, 4, times),
    shift_for(:elevator, Span { anchor: :midnight, from: 600, to: 660 }, 80, 20, times),
  ]
  planned = Plan { shifts, days_learned_from: 1, days_sized_from: 1 }
  expect most_on_duty(planned.shifts) == 3 + 2
  expect planned.staff_minutes() == (3 + 2 + 4) * 70
  expect planned.covered([record(500, service: :dining), record(500), record(659), record(660)])
    == 2
}

fn booked(date: Str) -> Day {
  logbook.booked_days().first_where(it => it.date == civil(date)) else panic("it's in the almanac")
}

// The habits that are spread over hours are the background, and not rushes.
fn rushes_on(day: Day) -> List<Habit> { habits.habits_on(day).filter(it => it.spread < 60) }

fn is_for(shift: Shift, habit: Habit) -> Bool {
  shift.service == habit.service
    and shift.peak.anchor == habit.anchor
    and shift.peak.from < habit.offset < shift.peak.to
}

// Names each habit that doesn't have just one shift on its own clock, and each stray shift.
fn mistakes(planned: Plan, day: Day) -> List<Text> {
  rushes = rushes_on(day)
  missed = rushes.filter(habit => planned.shifts.count(shift => is_for(shift, habit)) != 1)
  strays = planned.shifts.filter(shift => rushes.count(habit => is_for(shift, habit)) != 1)
  missed.map(it => "{day.date}: missed {it.service.name} at {it.anchor.name} {it.offset}")
    + strays.map(it => "{day.date}: stray {it.service.name} at {words.span(it.peak)}")
}

// A Friday and another day of each routine. In 2029 the prayers are furthest from where they were
// in the recorded Ramadans.
const kinds_of_day: List<Text> = [
  "2028-07-03",
  "2028-12-22",
  "2029-01-17",
  "2029-01-19",
  "2029-02-07",
  "2029-02-09",
  "2029-04-23",
  "2027-05-14",
  "2027-05-15",
]

test "on each kind of day, each invented habit has one shift on its own clock, and no shift is stray" {
  day = booked(each(kinds_of_day))
  planned = plan(logbook.recorded_days(), day, 200)
  expect mistakes(planned, day) == []
  for habit in rushes_on(day) {
    height = record(day.timetable.time_of(habit.anchor) + habit.offset, service: habit.service)
    expect planned.covered([height]) == 1
  }
}

fn is_in(span: Span, day: Day, minute: Int) -> Bool {
  span.from <= minute - day.timetable.time_of(span.anchor) < span.to
}

// Returns how far into a shift's peak each of its records came.
fn offsets_in(shift: Shift, days: [Day], leaving_out: [Shift] = []) -> List<Int> {
  days.flat_map(
    day => day.records
      .filter(it => it.service == shift.service and is_in(shift.peak, day, it.minute))
      .filter(it => not leaving_out.any(other => is_in(other.peak, day, it.minute)))
      .map(it => Int(it.minute) - day.timetable.time_of(shift.peak.anchor) - shift.peak.from)
  )
}

fn fullest_quarter(offsets: [Int]) -> Int {
  var most = 0
  for start in 0..=(offsets.max() else 0) by 5 {
    most = max(most, offsets.count(it => start <= it < start + 15))
  }

  most
}

test "on each kind of day, a shift expects what its peak and its crest brought on such days, for these guests" {
  // The Friday at Mina has a test of its own.
  day = booked(each(kinds_of_day.filter(date => date != "2027-05-14")))
  recorded = logbook.recorded_days()
  alike = recorded.filter(
    it => it.islamic.routine() == day.islamic.routine()
      and (it.date.weekday() == 5) == (day.date.weekday() == 5)
  )
  shifts = plan(recorded, day, 200).shifts
  expect not shifts.is_empty()
  for shift in shifts {
    // Where two peaks overlap, a record may count toward either.
    others = shifts.filter(it => it.service == shift.service and it != shift)
    most = offsets_in(shift, alike)
    fewest = offsets_in(shift, alike, leaving_out: others)
    nights = by_hand.guests(alike)
    expect (200 * fewest.size).ceil_div(nights)
      <= shift.expected
      <= (200 * most.size).ceil_div(nights)
    expect (200 * fullest_quarter(fewest)).ceil_div(nights)
      <= shift.busiest
      <= (200 * fullest_quarter(most)).ceil_div(nights)
  }
}

test "a recorded date in Ramadan or at Mina is planned as well without its own records" {
  set_time_limit(180s)
  recorded = logbook.recorded_days()
  special = recorded.filter(day => day.islamic.routine() != :ordinary)
  expect special.flat_map(day => mistakes(plan(recorded, day, 200), day)) == []
}
