import ./examples { at, summer, winter }

test "the same clock time is before Fajr in winter and after it in summer" {
  expect winter.minutes_from(:fajr, at(5, 0)) == -40
  expect summer.minutes_from(:fajr, at(5, 0)) == 50
  expect summer.minutes_from(:midnight, at(5, 0)) == 300
}

test "each anchor has its own time" {
  expect Anchor.all.map(anchor => winter.time_of(anchor)) == [0, 340, 750, 930, 1080, 1170]
}

test "a minute halfway between two prayers goes to the earlier" {
  expect winter.nearest_prayer(at(18, 45)) == :maghrib
  expect winter.nearest_prayer(at(18, 46)) == :isha
}

test "the ends of a day go to its own first and last prayers" {
  expect summer.nearest_prayer(at(0, 0)) == :fajr
  expect summer.nearest_prayer(at(23, 59)) == :isha
}
