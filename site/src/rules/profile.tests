import ./examples { at, record, summer_day, winter_day }
import ./spans { slot_at }
import ./timetable { clock_time }

test "two calls before Fajr are apart by the clock, and together by the prayer" {
  days = [winter_day([record(at(5, 20))]), summer_day([record(at(3, 50))])]
  by_clock = count_by_slot(days, clock_time)
  expect by_clock[slot_at(:midnight, 320)] == 1 and by_clock[slot_at(:midnight, 230)] == 1
  expect count_by_slot(days, :from(:fajr))[slot_at(:fajr, -20)] == 2
  expect count_by_slot(days, :nearest_prayer)[slot_at(:fajr, -20)] == 2
}

test "the minute before a prayer isn't in the slot that begins with it" {
  counts = count_by_slot([winter_day([record(at(5, 39)), record(at(5, 40))])], :from(:fajr))
  expect counts[slot_at(:fajr, -5)] == 1 and counts[slot_at(:fajr, 0)] == 1
}
