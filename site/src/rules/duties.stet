// One person's shifts, joined into duties, and which shifts they may work.
import time
import ./calendar { IslamicDate, Weekday }
import ./hotel { Day, Service }
import ./staffing { Shift }
import ./timetable { minutes_per_day }

pub const rest_minutes = 12 * 60
pub const hours_less_in_ramadan = 2

pub type LongestDuty = Int where 4 <= it <= 12
pub type ShortestDuty = Int where 0 <= it <= 4

// A shift of one date's plan. `start` and `end` are minutes on a clock that runs on from day to
// day, so that they can be compared across midnight.
pub data DatedShift {
  date: time.Date,
  islamic: IslamicDate,
  service: Service,
  start: Int,
  end: Int,
  staff: Int,
} where start < end and staff >= 0

pub fn midnight_of(date: time.Date) -> Int { Int(date.day_number()) * minutes_per_day }

pub fn dated(day: Day, shift: Shift) -> DatedShift {
  claim is_dated(result, day, shift)

  midnight = midnight_of(day.date)
  DatedShift {
    date: day.date,
    islamic: day.islamic,
    service: shift.service,
    start: midnight + shift.start,
    end: midnight + shift.end,
    staff: shift.staff,
  }
}

pub spec fn is_dated(copied: DatedShift, day: Day, shift: Shift) -> Bool {
  midnight = 1440 * day.date.day_number()
  (copied.date, copied.islamic) == (day.date, day.islamic)
    and (copied.service, copied.staff) == (shift.service, shift.staff)
    and (copied.start, copied.end) == (midnight + shift.start, midnight + shift.end)
}

// `standby` is how many minutes its person stays after the last shift.
pub data Duty { shifts: List<DatedShift>, standby: Int = 0 } where shifts.size > 0 and standby >= 0

pub fn Duty.date(self) -> time.Date { @shifts[0].date }

pub fn Duty.start(self) -> Int { @shifts[0].start }

pub fn Duty.last_shift(self) -> DatedShift { @shifts[@shifts.size - 1] }

pub fn Duty.end(self) -> Int { @last_shift().end + @standby }

pub fn Duty.minutes(self) -> Int { @end() - @start() }

// Returns how many minutes under the shortest duty this is, even with its standby, or else 0.
pub fn Duty.under_by(self, shortest: ShortestDuty) -> Int { max(0, 60 * shortest - @minutes()) }

fn begins_a_duty(shifts: [DatedShift], i: Int) -> Bool {
  i == 0 or shifts[i].start - shifts[i - 1].end >= rest_minutes
}

// The shifts are one person's, in order.
pub fn duties_in(shifts: [DatedShift]) -> List<Duty> {
  // Each shift is in one duty. A duty has no gap of 12 hours, and there are 12 before the next.
  claim result.flat_map(duty => duty.shifts) == shifts
  claim every duty in result { is_unbroken(duty.shifts) and duty.standby == 0 }
  claim every i in 1..result.size { result[i].start() - result[i - 1].end() >= 720 }

  var duties = List<Duty>(), first = 0
  for next in 1..=shifts.size {
    invariant 0 <= first < next and duties.flat_map(duty => duty.shifts) == shifts[..first]

    if next == shifts.size or begins_a_duty(shifts, next) {
      duties.push(Duty { shifts: shifts[first..next] })
      first = next
    }
  }

  duties
}

spec fn is_unbroken(shifts: [DatedShift]) -> Bool {
  every i in 1..shifts.size { shifts[i].start - shifts[i - 1].end < 720 }
}

pub fn day_off(number: Int) -> Weekday { Weekday.all[(number - 1).floor_mod(7)] }

// Returns the midnight that begins the first day off which isn't over by this minute.
pub fn day_off_begins(number: Int, minute: Int) -> Int {
  claim is_off_at(number, max(minute, result))
  claim every before in minute..result { not is_off_at(number, before) }

  // Day 3 is Sunday 4 January 1970.
  today = minute.floor_div(minutes_per_day)
  days_to_go = (Int(day_off(number)) - (today - 3)).floor_mod(7)
  (today + days_to_go) * minutes_per_day
}

pub spec fn is_off_at(number: Int, minute: Int) -> Bool {
  opaque
  (minute.floor_div(1440) - 3).floor_mod(7) == (number - 1).floor_mod(7)
}

// Returns how many minutes a duty that begins with `first` may last.
pub fn minutes_allowed(first: DatedShift, longest: LongestDuty) -> Int {
  hours = if first.islamic.month == :ramadan { longest - hours_less_in_ramadan } else { longest }
  60 * hours
}

// Whether a duty that begins with `first` may go on to the end of `last`.
pub fn fit_one_duty(first: DatedShift, last: DatedShift, longest: LongestDuty) -> Bool {
  last.end - first.start <= minutes_allowed(first, longest)
}

// Whether the person with this number may work all of these shifts, which are in order.
pub fn may_work(number: Int, shifts: [DatedShift], longest: LongestDuty) -> Bool {
  claim result == keeps_the_rules(number, shifts, longest)

  var first = 0
  for i, shift in shifts {
    invariant 0 <= first <= i and (i == 0 or first < i) and is_first(shifts, first)
    invariant every later in first + 1..i { not is_first(shifts, later) }
    invariant every done in 0..i { is_allowed(shifts, done, number, longest) }

    if calendar.weekday_of(shift.date) == day_off(number) { return false }
    if i > 0 and shift.start < shifts[i - 1].end { return false }
    if begins_a_duty(shifts, i) {
      for earlier in 0..i {
        if begins_a_duty(shifts, earlier) and shifts[earlier].date == shift.date { return false }
      }

      first = i
    }

    if not fit_one_duty(shifts[first], shift, longest) { return false }
  }

  true
}

pub spec fn keeps_the_rules(number: Int, shifts: [DatedShift], longest: Int) -> Bool {
  opaque
  every i in 0..shifts.size { is_allowed(shifts, i, number, longest) }
}

// This shift isn't on the day off or during an earlier one. It neither makes its duty too long, nor
// begins a date's second.
spec fn is_allowed(shifts: [DatedShift], i: Int, number: Int, longest: Int) -> Bool {
  if not (0 <= i < shifts.size) { return false }
  shift = shifts[i]
  shift.date.weekday() % 7 != (number - 1).floor_mod(7)
    and every earlier in 0..i { shifts[earlier].end <= shift.start }
    and every first in 0..=i {
      if is_first(shifts, first) and every later in first + 1..=i { not is_first(shifts, later) } {
        is_within_longest(shifts[first], shift.end, longest)
      }
    }
    and every first in 0..i {
      if is_first(shifts, first) and is_first(shifts, i) { shifts[first].date != shift.date }
    }
}

// This shift is the first of a duty.
spec fn is_first(shifts: [DatedShift], i: Int) -> Bool {
  i == 0 or (0 < i < shifts.size and shifts[i - 1].end + 720 <= shifts[i].start)
}

pub spec fn is_within_longest(first: DatedShift, end: Int, longest: Int) -> Bool {
  minutes = end - first.start
  minutes <= 60 * longest and (first.islamic.month != :ramadan or minutes <= 60 * longest - 120)
}
