import ../invented/habits
import ../invented/logbook
import ./calendar { IslamicDate }
import ./examples { at, civil, record, summer_day, winter_day }

// Forty guests make twenty calls, from 30 to 10 minutes before a Fajr at 05:40.
fn history() -> List<Day> { [winter_day(List.filled_by(20, i => record(at(5, 10) + i)))] }

// Each of these two days has 40 guests and 40 calls, from 30 to 10 minutes before its own Fajr.
fn two_seasons() -> List<Day> {
  [
    winter_day(List.filled_by(40, i => record(at(5, 10) + i / 2))),
    Day { ..summer_day(List.filled_by(40, i => record(at(3, 40) + i / 2))), guests: [5; 8] },
  ]
}

fn spring_day() -> Day {
  Day {
    ..winter_day(),
    date: civil("2027-04-14"),
    timetable: Timetable { ..examples.winter, fajr: at(4, 43) },
  }
}

test "a peak is moved to the date's own Fajr, and scaled to its guests" {
  // The peak is from 04:13 to 04:33. A marshal sees to 6.7 calls in that time, so 90 need 14.
  expect plan(two_seasons(), spring_day(), 90).shifts == [
    Shift {
      service: :elevator,
      peak: Span { anchor: :fajr, from: -30, to: -10 },
      start: at(4, 0),
      end: at(4, 35),
      expected: 90,
      staff: 14,
    },
  ]
}

test "a peak that keeps the clock stays where it is" {
  shifts = plan(history(), spring_day(), 40).shifts
  expect shifts.map(it => (it.start, it.end, it.staff)) == [(300, 330, 3)]
}

test "there are no shifts without guests, or without other days to learn from" {
  expect plan(history(), spring_day(), 0).shifts.is_empty()
  expect plan([], spring_day(), 40).shifts.is_empty()
  expect plan(history(), winter_day(), 40) == Plan { shifts: [], days_learned_from: 0 }
}

test "Fridays and Ramadan aren't planned from ordinary days" {
  expect are_alike(winter_day(), summer_day())
  expect not are_alike(winter_day(), Day { ..winter_day(), date: civil("2025-01-17") })
  expect not are_alike(winter_day(), Day {
    ..winter_day(),
    islamic: IslamicDate { year: 1446, month: :ramadan, day: 3 },
  })
}

test "a shift may begin before midnight" {
  shift = shift_for(:dining, Span { anchor: :midnight, from: 0, to: 30 }, 5, examples.winter)
  expect (shift.start, shift.end, shift.staff) == (-10, 30, 1)
}

test "a plan adds up its shifts" {
  times = examples.winter
  shifts: List<Shift> = [
    shift_for(:dining, Span { anchor: :midnight, from: 480, to: 540 }, 30, times),
    shift_for(:laundry, Span { anchor: :midnight, from: 530, to: 590 }, 16, times),
    shift_for(:elevator, Span { anchor: :midnight, from: 600, to: 660 }, 80, times),
  ]
  roster = Plan { shifts, days_learned_from: 1 }
  expect most_on_duty(roster.shifts) == 3 + 2
  expect roster.staff_minutes() == (3 + 2 + 4) * 70
  expect roster.covered([record(500, service: :dining), record(500), record(659), record(660)]) == 2
}

test "on each kind of day, someone is on duty at the height of each invented habit" {
  // In 2029 the prayers are furthest from where they were in the recorded Ramadans.
  date = civil(
    each(
      "2028-07-03",
      "2028-12-22",
      "2029-01-17",
      "2029-01-19",
      "2029-02-07",
      "2029-02-09",
      "2029-04-23",
    )
  )
  day = logbook.booked_days().first_where(it => it.date == date) else panic("it's in the almanac")
  roster = plan(logbook.recorded_days(), day, 200)
  for habit in habits.habits_on(day).filter(it => it.spread < 60) {
    height = record(day.timetable.time_of(habit.anchor) + habit.offset, service: habit.service)
    expect roster.covered([height]) == 1
  }
}
