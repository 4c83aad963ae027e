import ./calendar { IslamicDate }
import ./examples { civil, summer_day, winter_day }

test "the season goes by the supplied Islamic date, whatever the civil date is" {
  expect winter_day().season() == :umrah
  relabeled = Day { ..winter_day(), islamic: IslamicDate { year: 1446, month: :ramadan, day: 1 } }
  expect relabeled.season() == :ramadan
}

test "the weekday goes by the civil date" {
  expect winter_day().weekday() == :wednesday
  expect Day { ..winter_day(), date: civil("2025-01-19") }.weekday() == :sunday
}

test "guests are counted by floor and in all" {
  expect winter_day().guests_on(2) == 30
  expect summer_day().guest_count() == 160
}
