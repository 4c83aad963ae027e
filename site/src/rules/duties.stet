// One person's shifts, joined into duties, and which shifts they may work.
import time
import ./calendar { IslamicDate, Weekday }
import ./hotel { Day, Service }
import ./staffing { Shift }
import ./timetable { minutes_per_day }

pub const rest_minutes = 12 * 60
pub const hours_less_in_ramadan = 2

pub type LongestDuty = Int where 4 <= it <= 12

// A shift of one date's plan. `start` and `end` are minutes on a clock that runs on from day to
// day, so that they can be compared across midnight.
pub data DatedShift {
  date: time.Date,
  islamic: IslamicDate,
  service: Service,
  start: Int,
  end: Int,
  staff: Int,
} where start < end

pub fn midnight_of(date: time.Date) -> Int { Int(date.day_number()) * minutes_per_day }

pub fn dated(day: Day, shift: Shift) -> DatedShift {
  midnight = midnight_of(day.date)
  DatedShift {
    date: day.date,
    islamic: day.islamic,
    service: shift.service,
    start: midnight + shift.start,
    end: midnight + shift.end,
    staff: shift.staff,
  }
}

pub data Duty { shifts: List<DatedShift> } where shifts.size > 0

pub fn Duty.date(self) -> time.Date { @shifts[0].date }

pub fn Duty.start(self) -> Int { @shifts[0].start }

pub fn Duty.end(self) -> Int { @shifts[@shifts.size - 1].end }

pub fn Duty.minutes(self) -> Int { @end() - @start() }

// The shifts are one person's, in order.
pub fn duties_in(shifts: [DatedShift]) -> List<Duty> {
  var duties = List<Duty>(), first = 0
  for next in 1..=shifts.size {
    if next == shifts.size or shifts[next].start - shifts[next - 1].end >= rest_minutes {
      duties.push(Duty { shifts: shifts[first..next] })
      first = next
    }
  }

  duties
}

pub fn day_off(number: Int) -> Weekday { Weekday.all[(number - 1).floor_mod(7)] }

pub fn Duty.is_within(self, longest: LongestDuty) -> Bool {
  is_fasting = @shifts[0].islamic.month == :ramadan
  @minutes() <= 60 * (if is_fasting { longest - hours_less_in_ramadan } else { longest })
}

// Whether the person with this number may work all of these shifts, which are in order.
pub fn may_work(number: Int, shifts: [DatedShift], longest: LongestDuty) -> Bool {
  for i, shift in shifts {
    if calendar.weekday_of(shift.date) == day_off(number) { return false }
    if i > 0 and shift.start < shifts[i - 1].end { return false }
  }

  duties = duties_in(shifts)
  for i, duty in duties {
    if not duty.is_within(longest) { return false }
    if duties[..i].any(earlier => earlier.date() == duty.date()) { return false }
  }

  true
}
