// Rates, which allow for how many guests were staying.
import ./axis { Axis, minutes_in }
import ./filter { Filter, allows, within }
import ./hotel { Day, Floor, floor_count }
import ./profile { count_by_slot }
import ./spans { Slot, Span, slot_for, slot_minutes }
import ./timetable { Alignment, Minute, Timetable, clock_time }

// A guest who stays for three of the days counts as three guest nights.
pub data Rate { records: Int = 0, guest_nights: Int = 0 }

// With no guests there's no rate, which isn't the same as a rate of zero.
pub fn Rate.per_hundred_guests(self) -> F64? {
  claim (result is none) == (@guest_nights == 0)

  if @guest_nights == 0 { return none }
  100.0 * F64(@records) / F64(@guest_nights)
}

// Returns the length of this rate's bar, beside that of the highest rate.
pub fn Rate.percent_of(self, highest: F64) -> F64 {
  if highest <= 0.0 { return 0.0 }
  (100.0 * (@per_hundred_guests() else 0.0) / highest).round_to(1)
}

pub const all_floors: List<Floor> = List.filled_by(floor_count, index => index + 1)

pub fn guests_staying(day: Day, filter: Filter) -> Int {
  // The guests are that night's, and only those on the chosen floors.
  claim if filter.floors.is_empty() { result == day.guest_count() }
  claim if filter.floors.size == 1 { result == day.guests[filter.floors[0] - 1] }
  claim if not filter.floors.is_empty() {
    result == range_list(0, floor_count)
      .sum(i => if filter.floors.has(i + 1) { Int(day.guests[i]) } else { 0 })
  }

  all_floors.sum(floor => if allows(filter.floors, floor) { day.guests_on(floor) } else { 0 })
}

pub fn measure_day(day: Day, filter: Filter) -> Rate {
  claim result.records == day.records.count(it => filter.allows_record(it))
  claim result.guest_nights == guests_staying(day, filter)

  Rate {
    records: day.records.count(record => filter.allows_record(record)),
    guest_nights: guests_staying(day, filter),
  }
}

pub fn measure(days: [Day], filter: Filter) -> Rate {
  // The records and the guests come from just the same days.
  claim result.records == days.sum(day => if filter.allows_day(day) {
    Int(day.records.count(it => filter.allows_record(it)))
  } else {
    0
  })

  claim result.guest_nights
    == days.sum(day => if filter.allows_day(day) { guests_staying(day, filter) } else { 0 })

  var total = Rate {}
  for day in days {
    if not filter.allows_day(day) { continue }
    rate = measure_day(day, filter)
    total.records += rate.records
    total.guest_nights += rate.guest_nights
  }

  total
}

// The curve counts the records and the guests of the days that `narrow` gives. By any alignment,
// those are the ones that `measure` gives for the figures beside it.
pub proof fn the_curve_has_its_own_guests(days: [Day], filter: Filter, alignment: Alignment) {
  claim count_by_slot(filter.narrow(days), alignment).sum() == measure(days, filter).records
  claim filter.narrow(days).sum(day => guests_staying(day, filter))
    == measure(days, filter).guest_nights
}

// A brush changes which records are counted, and never which guests.
pub proof fn a_brush_keeps_the_guests(days: [Day], filter: Filter, span: Span) {
  claim measure(within(days, span), filter).guest_nights == measure(days, filter).guest_nights
}

// Five minutes of the curve. Each guest counts once for each of those minutes that their day has.
pub data Column { slot: Slot, guest_minutes: Int, is_thin: Bool }

// Returns the axis's columns, for the days that are shown.
pub fn columns(shown: [Day], filter: Filter, time_axis: Axis) -> List<Column> {
  claim result.map(column => column.slot) == time_axis.slots()

  // A column has the guests of just the days and minutes whose records it counts.
  claim every column in result {
    column.guest_minutes == shown.sum(
      day => guests_staying(day, filter)
        * minutes_in(column.slot, day.timetable, time_axis.alignment)
    )
  }

  // It's thin exactly when that comes to under a quarter of the shown guests, or to nobody.
  spec shown_guests = shown.sum(day => guests_staying(day, filter))
  claim every column in result {
    column.is_thin == (column.guest_minutes == 0 or 4 * column.guest_minutes < 5 * shown_guests)
  }

  stays = shown.map(day => (day.timetable, guests_staying(day, filter)))
  all_minutes = slot_minutes * stays.sum(((_, guests)) => guests)
  time_axis.slots().map(slot => {
    guest_minutes =
      stays.sum(((times, guests)) => guests * minutes_in(slot, times, time_axis.alignment))

    // With under a quarter of the guests, a stray record could be the tallest peak.
    Column { slot, guest_minutes, is_thin: guest_minutes == 0 or 4 * guest_minutes < all_minutes }
  })
}

// Returns the records an hour for each hundred guests, or none if the column is too thin for that.
pub fn Column.hourly(self, counts: [Int]) -> F64? {
  claim (result is none) == @is_thin

  if @is_thin { return none }
  100.0 * F64(60 * counts[@slot]) / F64(@guest_minutes)
}

// No record is counted in a column without its own day's guests.
pub proof fn a_record_brings_its_minute(times: Timetable, minute: Minute, alignment: Alignment) {
  claim 1 <= minutes_in(slot_for(times, minute, alignment), times, alignment) <= 5
}

// In clock time, every column counts all of every day's guests.
pub proof fn every_day_has_the_whole_clock(times: Timetable, minute: Minute) {
  claim minutes_in(slot_for(times, minute, clock_time), times, clock_time) == 5
}
