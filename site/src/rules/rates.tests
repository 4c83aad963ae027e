import ./examples { at, record, summer_day, winter_day }
import ./filter { within }
import ./spans { Span }

fn two_days() -> List<Day> {
  [
    winter_day([record(at(5, 20)), record(at(9, 0), service: :laundry, floor: 2)]),
    summer_day([record(at(5, 20)), record(at(9, 0), floor: 8)]),
  ]
}

fn rate_for(filter: Filter) -> F64? { measure(two_days(), filter).per_hundred_guests() }

test "the same demand from four times the guests is a quarter of the rate" {
  expect rate_for(Filter { seasons: [:umrah] }) == 5.0
  expect rate_for(Filter { weekdays: [:monday] }) == 1.25
}

test "a rate over several days weighs each by its guests" { expect rate_for(Filter {}) == 2.0 }

test "choosing floors narrows the guests too, but choosing a service doesn't" {
  expect measure(two_days(), Filter { floors: [2, 8] }) == Rate { records: 2, guest_nights: 70 }
  expect measure(two_days(), Filter { services: [:laundry] })
    == Rate { records: 1, guest_nights: 200 }
}

test "a closed floor has no rate" {
  expect rate_for(Filter { floors: [8], seasons: [:umrah] }) is none
}

test "a day with nothing in the brush still counts its guests" {
  brushed = within(two_days(), Span { anchor: :fajr, from: -20, to: 70 })
  expect brushed.map(day => day.records.size) == [1, 0]
  expect measure(brushed, Filter {}) == Rate { records: 1, guest_nights: 200 }
}

test "narrowing keeps just what a filter measures" (filter: Filter) {
  narrowed = filter.narrow(two_days())
  expect measure(narrowed, Filter { floors: filter.floors }) == measure(two_days(), filter)
  expect measure(narrowed, Filter {}).records == measure(two_days(), filter).records
}
