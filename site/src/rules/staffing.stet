// Turning the peaks of past days into staffing times for one date.
import ./filter { Filter }
import ./hotel { Day, Service }
import ./peaks { Peak }
import ./spans { Span }
import ./timetable { Minute, Timetable }

pub const lead_minutes = 10
const roster_step = 5

// `start` and `end` are minutes from the date's midnight, and may reach into the days beside it.
// `expected` is how many records its peak should bring.
pub data Shift { service: Service, peak: Span, start: Int, end: Int, expected: Int, staff: Int }

pub data Plan { shifts: List<Shift>, days_learned_from: Int }

// Fridays have hours of their own, except at Mina, where there are too few of them to tell.
pub fn are_alike(a: Day, b: Day) -> Bool {
  routine = a.islamic.routine()
  routine == b.islamic.routine()
    and (routine == :mina or (a.weekday() == :friday) == (b.weekday() == :friday))
}

// A date that's in the history isn't planned from its own records.
pub fn plan(history: [Day], day: Day, guests: u16) -> Plan {
  claim every shift in result.shifts { is_on_time(shift, day.timetable) and is_staffed(shift) }

  alike = history.filter(other => other.date != day.date and are_alike(other, day))
  guest_nights = alike.sum(other => other.guest_count())
  var shifts = List<Shift>()
  if guests > 0 and guest_nights > 0 {
    for service in Service.all {
      invariant every shift in shifts { is_on_time(shift, day.timetable) and is_staffed(shift) }

      only = Filter { services: [service] }
      for peak in peaks.find(only.narrow(alike), only.narrow(history)) {
        expected = (peak.records * guests).ceil_div(guest_nights)
        shifts.push(shift_for(service, peak.span, expected, day.timetable))
      }
    }
  }

  shifts.sort_by(shift => shift.start)
  Plan { shifts, days_learned_from: alike.size }
}

// Staff come 10 to 14 minutes before the peak, and leave within 5 minutes after it.
spec fn is_on_time(shift: Shift, times: Timetable) -> Bool {
  anchor = times.time_of(shift.peak.anchor)
  10 <= anchor + shift.peak.from - shift.start < 15
    and 0 <= shift.end - (anchor + shift.peak.to) < 5
}

// The staff can see to all that's expected within the peak itself, and one fewer couldn't.
spec fn is_staffed(shift: Shift) -> Bool {
  work_each = shift.service.hourly_capacity * (shift.peak.to - shift.peak.from)
  (shift.staff - 1) * work_each < 60 * shift.expected <= shift.staff * work_each
}

fn shift_for(service: Service, peak: Span, expected: Int, times: Timetable) -> Shift {
  claim is_on_time(result, times) and is_staffed(result)

  // No guest who comes during the peak finds that its staff have gone, or aren't there yet.
  claim every minute: Minute {
    if peak.holds(times, minute) { result.is_on_at(minute) }
  }

  claim if expected > 0 { result.staff > 0 }

  anchor = times.time_of(peak.anchor)
  Shift {
    service,
    peak,
    start: (anchor + peak.from - lead_minutes).floor_div(roster_step) * roster_step,
    end: (anchor + peak.to).ceil_div(roster_step) * roster_step,
    expected,
    staff: (60 * expected).ceil_div(service.hourly_capacity * peak.minutes()),
  }
}

pub fn Shift.is_on_at(self, minute: Int) -> Bool { @start <= minute < @end }

pub fn on_duty(shifts: [Shift], minute: Int) -> Int {
  shifts.sum(shift => if shift.is_on_at(minute) { shift.staff } else { 0 })
}

pub fn most_on_duty(shifts: [Shift]) -> Int {
  shifts.map(shift => on_duty(shifts, shift.start)).max() else 0
}

pub fn Plan.staff_minutes(self) -> Int {
  @shifts.sum(shift => shift.staff * (shift.end - shift.start))
}

// Returns how many of the records came while a shift of their service was on.
pub fn Plan.covered(self, records: [hotel.Record]) -> Int {
  records.count(
    record => @shifts.any(it => it.service == record.service and it.is_on_at(record.minute))
  )
}
