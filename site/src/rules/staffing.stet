// Turning the peaks of past days into staffing times for one date.
import ./filter { Filter }
import ./hotel { Day, Service }
import ./peaks { Peak, crest_minutes, leaves_no_rush }
import ./profile { record_count }
import ./rates { Rate }
import ./spans { Span }
import ./timetable { Minute, Timetable }

part proofs/staffing

pub const lead_minutes = 10

// A shift starts and ends on a multiple of this.
const step_minutes = 5

// `start` and `end` are minutes from the date's midnight, and may reach into the days beside it.
// `expected` is how many records its peak should bring, and `busiest` is how many of them should
// come in its busiest quarter of an hour.
pub data Shift {
  service: Service,
  peak: Span,
  start: Int,
  end: Int,
  expected: Int,
  busiest: Int,
  staff: Int,
}

// Of the days that its hours are learned from, only those of just the date's kind set its size.
pub data Plan { shifts: List<Shift>, days_learned_from: Int, days_sized_from: Int }

// Fridays have hours of their own.
pub fn are_alike(a: Day, b: Day) -> Bool {
  a.islamic.routine() == b.islamic.routine() and a.is_friday() == b.is_friday()
}

// The Fridays at Mina are too few and too quiet to show their peaks. The guests who stay behind
// keep an ordinary Friday's hours, so those are learned from too.
fn shows_the_hours_of(other: Day, day: Day) -> Bool {
  is_friday_at_mina = day.is_friday() and day.islamic.routine() == :mina
  is_ordinary_friday = other.is_friday() and other.islamic.routine() == :ordinary
  are_alike(other, day) or (is_friday_at_mina and is_ordinary_friday)
}

// The days that a date is planned from. A date that's in the history isn't one of its own `others`.
// `models` are those that show its hours, and `alike` are those of just its kind.
data Sources { others: List<Day>, models: List<Day>, alike: List<Day> }

fn sources_for(history: [Day], day: Day) -> Sources {
  claim every other in result.others + result.models + result.alike { other.date != day.date }
  claim result.others == history.filter(it => it.date != day.date)
  claim result.models == history.filter(it => it.date != day.date and shows_the_hours_of(it, day))
  claim result.alike == history.filter(it => it.date != day.date and are_alike(it, day))

  // A Friday is only planned from Fridays, and a day of fasting from days of fasting, and no other
  // day is planned from those.
  claim every other in result.models + result.alike {
    (other.weekday() == :friday) == (day.weekday() == :friday)
      and (other.islamic.month == :ramadan) == (day.islamic.month == :ramadan)
  }

  // Nor are the last ten nights or the days at Mina mixed with others, but for the hours of a
  // Friday at Mina.
  claim every other in result.models + result.alike { is_in_last_ten(other) == is_in_last_ten(day) }
  claim every other in result.alike { is_at_mina(other) == is_at_mina(day) }
  claim every other in result.models {
    is_at_mina(other) == is_at_mina(day) or (is_at_mina(day) and day.weekday() == :friday)
  }

  // Nothing else keeps a day out, whatever its year, its season or its guests.
  claim every other in history {
    if other.date != day.date
        and (other.weekday() == :friday) == (day.weekday() == :friday)
        and (other.islamic.month == :ramadan) == (day.islamic.month == :ramadan)
        and is_in_last_ten(other) == is_in_last_ten(day)
        and is_at_mina(other) == is_at_mina(day) {
      result.alike.has(other) and result.models.has(other)
    }
  }

  Sources {
    others: history.filter(it => it.date != day.date),
    models: history.filter(it => it.date != day.date and shows_the_hours_of(it, day)),
    alike: history.filter(it => it.date != day.date and are_alike(it, day)),
  }
}

spec fn is_in_last_ten(day: Day) -> Bool { day.islamic.month == :ramadan and day.islamic.day > 20 }

spec fn is_at_mina(day: Day) -> Bool {
  day.islamic.month == :dhul_hijjah and 8 <= day.islamic.day <= 12
}

// One service's peaks on the model days, which have `total` of its records, and its usual rate on
// the days that are alike.
data Lesson { peaks: List<Peak>, total: Int, usual: Rate }

fn Sources.learn(self, service: Service) -> Lesson {
  spec shown = demand_on(@models, service)
  claim result.total == shown.sum(day => Int(day.records.size))
  claim result.usual.records
    == @alike.sum(day => Int(day.records.count(it => it.service == service)))
  claim result.usual.guest_nights == @alike.sum(day => day.guest_count())
  claim peaks.are_counted(result.peaks, shown) and every peak in result.peaks { peak.records > 0 }
  claim leaves_no_rush(peaks.spans_of(result.peaks), shown)

  only = Filter { services: [service] }
  demand = only.narrow(@models)
  prove every it: hotel.Record { only.allows_record(it) == (it.service == service) }
  prove @models.filter(day => only.allows_day(day)) == @models
  prove demand == shown
  Lesson {
    peaks: peaks.find(demand, only.narrow(@others)),
    total: record_count(demand),
    usual: rates.measure(@alike, only),
  }
}

spec fn demand_on(days: [Day], service: Service) -> [Day] {
  days.map(day => Day { ..day, records: day.records.filter(it => it.service == service) })
}

fn Lesson.needs_staff(self, guests: u16) -> Bool {
  guests > 0 and @usual.records > 0 and @usual.guest_nights > 0
}

pub fn plan(history: [Day], day: Day, guests: u16) -> Plan {
  spec learned_from = sources_for(history, day)
  claim every shift in result.shifts { is_on_time(shift, day.timetable) and is_staffed(shift) }

  // The shifts are just those of each service's peaks, in the order that they start.
  claim every service: Service {
    is_permutation(
      result.shifts.filter(it => it.service == service),
      shifts_for(learned_from, service, day.timetable, guests),
    )
  }

  claim every i in 1..result.shifts.size { result.shifts[i - 1].start <= result.shifts[i].start }

  // No rush goes unstaffed. Outside the peaks that a service's shifts are for, the model days have
  // no quarter of an hour that's busy enough to be another, by either clock.
  claim every service: Service {
    if guests > 0 and is_used(service, learned_from.alike) {
      leaves_no_rush(peaks_staffed(result.shifts, service), demand_on(learned_from.models, service))
    }
  }

  // In a quarter of an hour, the staff can see to all that an average crest brings. `is_staffed`
  // covers this, but it's the sizing rule, which may change. This is the harm, and stays so that no
  // new rule, or slip in that one, can leave a crest with too few staff.
  claim every shift in result.shifts {
    shift.staff * shift.service.hourly_capacity >= 4 * shift.busiest
  }

  // Nobody is called in for nothing.
  claim every shift in result.shifts { is_needed(shift, guests) }
  claim result.days_learned_from == learned_from.models.size
  claim result.days_sized_from == learned_from.alike.size

  sources = sources_for(history, day)
  var shifts = List<Shift>()
  for done, service in Service.all {
    invariant every shift in shifts { is_on_time(shift, day.timetable) and is_staffed(shift) }
    invariant every shift in shifts { is_needed(shift, guests) and Int(shift.service) < done }
    invariant every earlier: Service {
      if Int(earlier) < done {
        shifts.filter(it => it.service == earlier)
          == shifts_for(sources, earlier, day.timetable, guests)
      }
    }

    invariant every earlier: Service {
      if Int(earlier) < done and guests > 0 and is_used(earlier, sources.alike) {
        leaves_no_rush(peaks_staffed(shifts, earlier), demand_on(sources.models, earlier))
      }
    }

    more = shifts_for(sources, service, day.timetable, guests)
    prove Int(service) == done
    proof services_stay_apart(shifts, more, service)
    shifts.append(more)
  }

  spec unsorted = shifts
  shifts.sort_by(shift => shift.start)
  proof sorting_leaves_no_rush(unsorted, shifts, sources.models)
  Plan { shifts, days_learned_from: sources.models.size, days_sized_from: sources.alike.size }
}

spec fn is_needed(shift: Shift, guests: Int) -> Bool {
  guests > 0 and shift.expected > 0 and shift.staff > 0
}

spec fn is_used(service: Service, days: [Day]) -> Bool {
  days.sum(day => Int(day.records.count(it => it.service == service))) > 0
    and days.sum(day => day.guest_count()) > 0
}

spec fn peaks_staffed(shifts: [Shift], service: Service) -> [Span] {
  shifts.filter(it => it.service == service).map(it => it.peak)
}

fn shifts_for(sources: Sources, service: Service, times: Timetable, guests: u16) -> List<Shift> {
  // Each peak gets one shift, which expects the right amount, in all and at its crest.
  spec learned = sources.learn(service)
  claim result.size == if learned.needs_staff(guests) { learned.peaks.size } else { 0 }
  claim every i, shift in result {
    shift.service == service
      and shift.peak == learned.peaks[i].span
      and is_share(shift.expected, learned.peaks[i].records, learned, guests)
      and is_share(shift.busiest, learned.peaks[i].busiest, learned, guests)
  }

  claim every shift in result { shift.service == service and is_needed(shift, guests) }
  claim every shift in result { is_on_time(shift, times) and is_staffed(shift) }
  claim if guests > 0 and is_used(service, sources.alike) {
    leaves_no_rush(result.map(it => it.peak), demand_on(sources.models, service))
  }

  lesson = sources.learn(service)
  if not lesson.needs_staff(guests) { return [] }
  lesson.peaks.map(peak => {
    expected = lesson.scale(peak.records, guests)
    shift_for(service, peak.span, expected, lesson.scale(peak.busiest, guests), times)
  })
}

// Turns some of the model days' records into what this many guests would bring on one day.
fn Lesson.scale(self, records: Int, guests: u16) -> Int {
  (records * @usual.records * guests).ceil_div(@total * @usual.guest_nights)
}

// The amount is these records' share of what this many guests would bring on a day of this kind,
// rounded up.
spec fn is_share(amount: Int, records: Int, lesson: Lesson, guests: Int) -> Bool {
  whole = lesson.total * lesson.usual.guest_nights
  (amount - 1) * whole < records * lesson.usual.records * guests <= amount * whole
}

// Staff come 10 to 14 minutes before the peak, and leave within 5 minutes after it.
spec fn is_on_time(shift: Shift, times: Timetable) -> Bool {
  anchor = times.time_of(shift.peak.anchor)
  10 <= anchor + shift.peak.from - shift.start < 15
    and 0 <= shift.end - (anchor + shift.peak.to) < 5
}

// The staff can keep up, and one fewer couldn't.
spec fn is_staffed(shift: Shift) -> Bool {
  can_keep_up(shift.staff, shift) and not can_keep_up(shift.staff - 1, shift)
}

// This many can see to the crest in a quarter of an hour, and to all that's expected within the
// peak.
spec fn can_keep_up(staff: Int, shift: Shift) -> Bool {
  hourly = staff * shift.service.hourly_capacity
  4 * shift.busiest <= hourly and 60 * shift.expected <= hourly * (shift.peak.to - shift.peak.from)
}

fn shift_for(service: Service, peak: Span, expected: Int, busiest: Int, times: Timetable) -> Shift {
  claim result.service == service and result.peak == peak
  claim result.expected == expected and result.busiest == busiest
  claim is_on_time(result, times) and is_staffed(result)

  // No guest who comes during the peak finds that its staff have gone, or aren't there yet.
  claim every minute: Minute {
    if peak.holds(times, minute) { result.is_on_at(minute) }
  }

  claim if expected > 0 { result.staff > 0 }

  anchor = times.time_of(peak.anchor)
  Shift {
    service,
    peak,
    start: (anchor + peak.from - lead_minutes).floor_div(step_minutes) * step_minutes,
    end: (anchor + peak.to).ceil_div(step_minutes) * step_minutes,
    expected,
    busiest,
    staff: max(
      staff_for(service, busiest, crest_minutes),
      staff_for(service, expected, peak.minutes()),
    ),
  }
}

fn staff_for(service: Service, records: Int, minutes: Int) -> Int {
  (60 * records).ceil_div(service.hourly_capacity * minutes)
}

pub fn Shift.is_on_at(self, minute: Int) -> Bool { @start <= minute < @end }

pub fn on_duty(shifts: [Shift], minute: Int) -> Int {
  shifts.sum(shift => if shift.is_on_at(minute) { shift.staff } else { 0 })
}

pub fn most_on_duty(shifts: [Shift]) -> Int {
  shifts.map(shift => on_duty(shifts, shift.start)).max() else 0
}

pub fn Plan.staff_minutes(self) -> Int {
  @shifts.sum(shift => shift.staff * (shift.end - shift.start))
}

// Returns how many of the records came while a shift of their service was on.
pub fn Plan.covered(self, records: [hotel.Record]) -> Int {
  records.count(
    record => @shifts.any(it => it.service == record.service and it.is_on_at(record.minute))
  )
}
