import ../rules/examples { at, record, summer_day, winter_day }
import ../rules/timetable { clock_time }

// Returns the opacity of each day's row at noon, which is halfway across.
fn at_noon(days: [Day], brushed: Span? = none) -> List<Int> {
  pixels = paint(days, places(days, Axis(days, clock_time)), Filter {}, brushed)
  List.filled_by(days.size, row => Int(pixels[4 * (row * width + width / 2) + 3]))
}

test "brightness goes by the rate, and not by the count" {
  noon = record(at(12, 0))
  [few_guests, same_rate, same_count] = at_noon([
    winter_day([noon]),
    summer_day(List.filled(4, noon)),
    summer_day([noon]),
  ]) else panic("there's a row for each day")
  expect few_guests == same_rate and few_guests > same_count > 0
}

test "a record is dimmed unless it's in the brush by its own day's timetable" {
  noon = record(at(12, 0))
  days = [summer_day([noon]), Day { ..winter_day([noon]), guests: [20; 8] }]
  brushed = at_noon(days, Span { anchor: :dhuhr, from: -20, to: 0 })
  expect brushed[0] == at_noon(days)[0] and 0 < brushed[1] < brushed[0]
}

test "with a floor chosen, brightness goes by that floor's guests" {
  days = [winter_day([record(at(12, 0), floor: 2)])]
  alone = [Day { ..days[0], guests: [0, 30, 0, 0, 0, 0, 0, 0] }]
  across = places(days, Axis(days, clock_time))
  expect paint(days, across, Filter { floors: [2] }, none) == paint(alone, across, Filter {}, none)
  expect paint(days, across, Filter {}, none) != paint(alone, across, Filter {}, none)
}

test "each record has one speck, at its minute on its own day's timetable" {
  days = [winter_day([record(at(5, 20)), record(at(9, 0))]), summer_day([record(at(3, 50))])]

  // Fajr's axis runs from −340 to +1190.
  expect places(days, Axis(days, :from(:fajr))) == [320.5, 540.5, 320.5].map(it => it / 1530.0)
}
