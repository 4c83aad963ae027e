import ./examples { at, record, summer_day, winter_day }

// A record a minute for three hours.
fn rush(start: Int) -> List<hotel.Record> { List.filled_by(180, i => record(start + i)) }

test "a rush that begins at each day's Fajr follows the prayers" {
  // The two rushes are 90 minutes apart by the clock, so only half of each overlaps the other.
  contest = Contest.of([winter_day(rush(at(5, 40))), summer_day(rush(at(4, 10)))])
  expect contest == Contest { total: 360, by_clock: 270, by_prayer: 360 }
  expect contest.verdict() == :prayers
}

test "a rush that always begins at five follows the clock" {
  contest = Contest.of([winter_day(rush(at(5, 0))), summer_day(rush(at(5, 0)))])
  expect contest == Contest { total: 360, by_clock: 360, by_prayer: 270 }
  expect contest.verdict() == :clock
}

test "days with one timetable can't tell the clocks apart" {
  expect Contest.of([winter_day(rush(300)), winter_day(rush(300))]).verdict() == :too_close
}

test "a small lead, or a few records, settle nothing" {
  expect Contest { total: 300, by_clock: 200, by_prayer: 210 }.verdict() == :too_close
  expect Contest { total: 90_000, by_clock: 50_900, by_prayer: 50_000 }.verdict() == :too_close
  expect Contest { total: 199, by_clock: 50, by_prayer: 199 }.verdict() == :too_few
  expect Contest.of([]).verdict() == :too_few
}
