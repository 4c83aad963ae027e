// Rates, which allow for how many guests were staying.
import ./filter { Filter, allows, within }
import ./hotel { Day, Floor, floor_count }
import ./profile { count_by_slot }
import ./spans { Slot, Span, slot_minutes }
import ./timetable { Alignment }

// A guest who stays for three of the days counts as three guest nights.
pub data Rate { records: Int = 0, guest_nights: Int = 0 }

// With no guests there's no rate, which isn't the same as a rate of zero.
pub fn Rate.per_hundred_guests(self) -> F64? {
  claim (result is none) == (@guest_nights == 0)

  if @guest_nights == 0 { return none }
  100.0 * F64(@records) / F64(@guest_nights)
}

// Returns the length of this rate's bar, beside that of the highest rate.
pub fn Rate.percent_of(self, highest: F64) -> F64 {
  if highest <= 0.0 { return 0.0 }
  (100.0 * (@per_hundred_guests() else 0.0) / highest).round_to(1)
}

pub const all_floors: List<Floor> = List.filled_by(floor_count, index => index + 1)

pub fn guests_staying(day: Day, filter: Filter) -> Int {
  // The guests are that night's, and only those on the chosen floors.
  claim if filter.floors.is_empty() { result == day.guest_count() }
  claim if filter.floors.size == 1 { result == day.guests[filter.floors[0] - 1] }
  claim if not filter.floors.is_empty() {
    result == range_list(0, floor_count)
      .sum(i => if filter.floors.has(i + 1) { Int(day.guests[i]) } else { 0 })
  }

  all_floors.sum(floor => if allows(filter.floors, floor) { day.guests_on(floor) } else { 0 })
}

pub fn measure_day(day: Day, filter: Filter) -> Rate {
  claim result.records == day.records.count(it => filter.allows_record(it))
  claim result.guest_nights == guests_staying(day, filter)

  Rate {
    records: day.records.count(record => filter.allows_record(record)),
    guest_nights: guests_staying(day, filter),
  }
}

pub fn measure(days: [Day], filter: Filter) -> Rate {
  // The records and the guests come from just the same days.
  claim result.records == days.sum(day => if filter.allows_day(day) {
    Int(day.records.count(it => filter.allows_record(it)))
  } else {
    0
  })

  claim result.guest_nights
    == days.sum(day => if filter.allows_day(day) { guests_staying(day, filter) } else { 0 })

  var total = Rate {}
  for day in days {
    if not filter.allows_day(day) { continue }
    rate = measure_day(day, filter)
    total.records += rate.records
    total.guest_nights += rate.guest_nights
  }

  total
}

// The curve counts the records of the days that `narrow` gives, and divides by the guests that
// `measure` gives. By any alignment, those are the same records, and the guests of the same days.
pub proof fn the_curve_has_its_own_guests(days: [Day], filter: Filter, alignment: Alignment) {
  claim count_by_slot(filter.narrow(days), alignment).sum() == measure(days, filter).records
  claim filter.narrow(days).sum(day => guests_staying(day, filter))
    == measure(days, filter).guest_nights
}

// A brush changes which records are counted, and never which guests.
pub proof fn a_brush_keeps_the_guests(days: [Day], filter: Filter, span: Span) {
  claim measure(within(days, span), filter).guest_nights == measure(days, filter).guest_nights
}

// Returns the records an hour for each hundred guests, in each of these slots.
pub fn hourly(counts: [Int], slots: [Slot], guest_nights: Int) -> List<F64> {
  slots.map(
    slot => Rate { records: counts[slot] * 60 / slot_minutes, guest_nights }.per_hundred_guests()
      else 0.0
  )
}
