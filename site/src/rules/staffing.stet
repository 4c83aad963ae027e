// Turning the peaks of past days into staffing times for one date.
import ./filter { Filter }
import ./hotel { Day, Service }
import ./peaks { Peak }
import ./profile { record_count }
import ./rates
import ./spans { Span }
import ./timetable { Minute, Timetable }

pub const lead_minutes = 10
const roster_step = 5

// `start` and `end` are minutes from the date's midnight, and may reach into the days beside it.
// `expected` is how many records its peak should bring.
pub data Shift { service: Service, peak: Span, start: Int, end: Int, expected: Int, staff: Int }

pub data Plan { shifts: List<Shift>, days_learned_from: Int }

// Fridays have hours of their own.
pub fn are_alike(a: Day, b: Day) -> Bool {
  a.islamic.routine() == b.islamic.routine() and a.is_friday() == b.is_friday()
}

// The Fridays at Mina are too few and too quiet to show their peaks. The guests who stay behind
// keep an ordinary Friday's hours, so those are learned from too.
fn shows_the_hours_of(other: Day, day: Day) -> Bool {
  is_friday_at_mina = day.is_friday() and day.islamic.routine() == :mina
  is_ordinary_friday = other.is_friday() and other.islamic.routine() == :ordinary
  are_alike(other, day) or (is_friday_at_mina and is_ordinary_friday)
}

// A date that's in the history isn't planned from its own records.
pub fn plan(history: [Day], day: Day, guests: u16) -> Plan {
  claim every shift in result.shifts { is_on_time(shift, day.timetable) and is_staffed(shift) }

  others = history.filter(other => other.date != day.date)
  models = others.filter(other => shows_the_hours_of(other, day))
  alike = models.filter(other => are_alike(other, day))
  var shifts = List<Shift>()
  for service in Service.all {
    invariant every shift in shifts { is_on_time(shift, day.timetable) and is_staffed(shift) }

    only = Filter { services: [service] }
    usual = rates.measure(alike, only)
    if guests == 0 or usual.records == 0 or usual.guest_nights == 0 { continue }
    demand = only.narrow(models)
    total = record_count(demand)
    for peak in peaks.find(demand, only.narrow(others)) {
      // The peak gets its share of what this many guests would bring on a day of this kind.
      expected = (peak.records * usual.records * guests).ceil_div(total * usual.guest_nights)
      shifts.push(shift_for(service, peak.span, expected, day.timetable))
    }
  }

  shifts.sort_by(shift => shift.start)
  Plan { shifts, days_learned_from: models.size }
}

// Staff come 10 to 14 minutes before the peak, and leave within 5 minutes after it.
spec fn is_on_time(shift: Shift, times: Timetable) -> Bool {
  anchor = times.time_of(shift.peak.anchor)
  10 <= anchor + shift.peak.from - shift.start < 15
    and 0 <= shift.end - (anchor + shift.peak.to) < 5
}

// The staff can see to all that's expected within the peak itself, and one fewer couldn't.
spec fn is_staffed(shift: Shift) -> Bool {
  work_each = shift.service.hourly_capacity * (shift.peak.to - shift.peak.from)
  (shift.staff - 1) * work_each < 60 * shift.expected <= shift.staff * work_each
}

fn shift_for(service: Service, peak: Span, expected: Int, times: Timetable) -> Shift {
  claim is_on_time(result, times) and is_staffed(result)

  // No guest who comes during the peak finds that its staff have gone, or aren't there yet.
  claim every minute: Minute {
    if peak.holds(times, minute) { result.is_on_at(minute) }
  }

  claim if expected > 0 { result.staff > 0 }

  anchor = times.time_of(peak.anchor)
  Shift {
    service,
    peak,
    start: (anchor + peak.from - lead_minutes).floor_div(roster_step) * roster_step,
    end: (anchor + peak.to).ceil_div(roster_step) * roster_step,
    expected,
    staff: (60 * expected).ceil_div(service.hourly_capacity * peak.minutes()),
  }
}

pub fn Shift.is_on_at(self, minute: Int) -> Bool { @start <= minute < @end }

pub fn on_duty(shifts: [Shift], minute: Int) -> Int {
  shifts.sum(shift => if shift.is_on_at(minute) { shift.staff } else { 0 })
}

pub fn most_on_duty(shifts: [Shift]) -> Int {
  shifts.map(shift => on_duty(shifts, shift.start)).max() else 0
}

pub fn Plan.staff_minutes(self) -> Int {
  @shifts.sum(shift => shift.staff * (shift.end - shift.start))
}

// Returns how many of the records came while a shift of their service was on.
pub fn Plan.covered(self, records: [hotel.Record]) -> Int {
  records.count(
    record => @shifts.any(it => it.service == record.service and it.is_on_at(record.minute))
  )
}
