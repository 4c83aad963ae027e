import ./examples { at, record, summer_day, winter_day }
import ./filter { within }
import ./spans { Span, slot_at }
import ./timetable { minutes_per_day }

fn two_days() -> List<Day> {
  [
    winter_day([record(at(5, 20)), record(at(9, 0), service: :laundry, floor: 2)]),
    summer_day([record(at(5, 20)), record(at(9, 0), floor: 8)]),
  ]
}

fn rate_for(filter: Filter) -> F64? { measure(two_days(), filter).per_hundred_guests() }

test "the same demand from four times the guests is a quarter of the rate" {
  expect rate_for(Filter { seasons: [:umrah] }) == 5.0
  expect rate_for(Filter { weekdays: [:monday] }) == 1.25
}

test "a rate over several days weighs each by its guests" { expect rate_for(Filter {}) == 2.0 }

test "choosing floors narrows the guests too, but choosing a service doesn't" {
  expect measure(two_days(), Filter { floors: [2, 8] }) == Rate { records: 2, guest_nights: 70 }
  expect measure(two_days(), Filter { services: [:laundry] })
    == Rate { records: 1, guest_nights: 200 }
}

test "a closed floor has no rate" {
  expect rate_for(Filter { floors: [8], seasons: [:umrah] }) is none
}

test "a day with nothing in the brush still counts its guests" {
  brushed = within(two_days(), Span { anchor: :fajr, from: -20, to: 70 })
  expect brushed.map(day => day.records.size) == [1, 0]
  expect measure(brushed, Filter {}) == Rate { records: 1, guest_nights: 200 }
}

test "narrowing keeps just what a filter measures" (filter: Filter) {
  narrowed = filter.narrow(two_days())
  expect measure(narrowed, Filter { floors: filter.floors }) == measure(two_days(), filter)
  expect measure(narrowed, Filter {}).records == measure(two_days(), filter).records
}

fn column_at(days: [Day], slot: Slot) -> Column {
  columns(days, Filter {}, Axis(days, :nearest_prayer)).first_where(it => it.slot == slot)
    else panic("it's on the axis")
}

test "a day with two of a column's five minutes counts two fifths of its guests" {
  // Asr is the nearer prayer from 92 minutes after this Dhuhr, and from 101 in summer.
  days = [
    Day { ..winter_day(), timetable: Timetable { ..examples.winter, asr: at(15, 32) } },
    summer_day(),
  ]
  expect [85, 90, 95, 100].map(from => column_at(days, slot_at(:dhuhr, from)).guest_minutes)
    == [5 * 200, 2 * 40 + 5 * 160, 5 * 160, 160]
}

test "a column with just a quarter of the guests has a rate, and one with fewer doesn't" {
  // Only the summer day has 95 to 100 minutes after Dhuhr, and it has 160 guests.
  for (guests, is_thin) in [(480, false), (481, true)] {
    days = [Day { ..winter_day(), guests: [u16(guests), 0, 0, 0, 0, 0, 0, 0] }, summer_day()]
    expect column_at(days, slot_at(:dhuhr, 95)).is_thin == is_thin
  }
}

test "with no guests, no column has a rate" {
  empty = columns([winter_day()], Filter { floors: [8] }, Axis([winter_day()], :nearest_prayer))
  expect not empty.is_empty()
    and empty.all(it => it.hourly(List.filled(spans.slot_count, 1)) is none)
}

// Each guest makes one record in every minute of the day.
fn steady_day(timetable: Timetable, guests: u16) -> Day {
  records = List.filled_by(minutes_per_day * guests, i => record(i % minutes_per_day))
  Day { ..winter_day(records), timetable, guests: [guests, 0, 0, 0, 0, 0, 0, 0] }
}

test "steady demand has no lull and no peak, whatever the timetables" (
  a: Timetable,
  b: Timetable,
  alignment: Alignment,
) {
  days = [steady_day(a, 1), steady_day(b, 4)]
  counts = count_by_slot(days, alignment)
  drawn = columns(days, Filter {}, Axis(days, alignment)).filter_map(it => it.hourly(counts))
  expect not drawn.is_empty() and drawn.all(rate => rate == 6000.0)
}
