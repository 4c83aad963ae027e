import ../invented/logbook
import ./examples { at, record, summer_day, winter_day }
import ./filter { Filter }
import ./peaks

const on_the_clock = Span { anchor: :midnight, from: 300, to: 360 }
const on_a_prayer = Span { anchor: :fajr, from: 0, to: 60 }
const on_both = [on_the_clock, on_a_prayer]

// A record a minute for three hours.
fn rush(start: Int) -> List<hotel.Record> { List.filled_by(180, i => record(start + i)) }

test "a rush that begins at each day's Fajr follows the prayers" {
  // The two rushes are 90 minutes apart by the clock, so only half of each overlaps the other.
  contest = Contest.of([winter_day(rush(at(5, 40))), summer_day(rush(at(4, 10)))], on_both)
  expect contest == Contest { total: 360, by_clock: 270, by_prayer: 360 }
  expect contest.verdict() == :prayers
}

test "a rush that always begins at five follows the clock" {
  contest = Contest.of([winter_day(rush(at(5, 0))), summer_day(rush(at(5, 0)))], on_both)
  expect contest == Contest { total: 360, by_clock: 360, by_prayer: 270 }
  expect contest.verdict() == :clock
}

// Three records a minute for an hour.
fn short_rush(start: Int) -> List<hotel.Record> { List.filled_by(180, i => record(start + i / 3)) }

test "a rush that fits in three hours by either clock is settled by its busiest hour" {
  after_fajr =
    Contest.of([winter_day(short_rush(at(5, 40))), summer_day(short_rush(at(4, 10)))], on_both)
  expect after_fajr == Contest { total: 360, by_clock: 180, by_prayer: 360, window: :hour }
  expect after_fajr.verdict() == :prayers
  at_five =
    Contest.of([winter_day(short_rush(at(5, 0))), summer_day(short_rush(at(5, 0)))], on_both)
  expect at_five == Contest { total: 360, by_clock: 360, by_prayer: 180, window: :hour }
  expect at_five.verdict() == :clock
}

test "the busiest hour names a clock only if a peak is on it" {
  after_fajr = [winter_day(short_rush(at(5, 40))), summer_day(short_rush(at(4, 10)))]
  at_five = [winter_day(short_rush(at(5, 0))), summer_day(short_rush(at(5, 0)))]
  three_hours = Contest { total: 360, by_clock: 360, by_prayer: 360, window: :three_hours }
  expect Contest.of(after_fajr, [on_a_prayer]).verdict() == :prayers
  expect Contest.of(at_five, [on_the_clock]).verdict() == :clock
  expect Contest.of(after_fajr, [on_the_clock]) == three_hours
  expect Contest.of(at_five, [on_a_prayer]) == three_hours
  expect Contest.of(at_five, []) == three_hours
}

test "the busiest hour doesn't settle a few records" {
  few = Contest.of(
    [winter_day(short_rush(at(5, 40))[..99]), summer_day(short_rush(at(4, 10))[..99])],
    on_both,
  )
  expect few == Contest { total: 198, by_clock: 198, by_prayer: 198, window: :three_hours }
}

test "days with one timetable can't tell the clocks apart, and keep their three hours' scores" {
  contest = Contest.of([winter_day(rush(300)), winter_day(rush(300))], on_both)
  expect contest == Contest { total: 360, by_clock: 360, by_prayer: 360, window: :three_hours }
  expect contest.verdict() == :too_close
}

test "laundry's busiest hour is just clear enough in Ramadan" {
  days = Filter { services: [:laundry], seasons: [:ramadan] }.narrow(logbook.recorded_days())
  contest = Contest.of(days, peaks.find(days, days).map(it => it.span))
  expect (contest.by_clock, contest.by_prayer) == (2405, 2351) and contest.verdict() == :clock
}

test "a small lead, or a few records, settle nothing" {
  expect Contest { total: 300, by_clock: 200, by_prayer: 210 }.verdict() == :too_close
  expect Contest { total: 90_000, by_clock: 50_900, by_prayer: 50_000 }.verdict() == :too_close
  expect Contest { total: 199, by_clock: 50, by_prayer: 199 }.verdict() == :too_few
  expect Contest.of([], on_both).verdict() == :too_few
}
