import ./duties { duties_in }
import ./examples { at, monday, next_sunday, saturday, shift_on, tuesday, wednesday }

fn standbys(
  shifts: [DatedShift],
  shortest: ShortestDuty,
  longest: LongestDuty = 8,
  next_week: [DatedShift] = [],
  number: Int = 6,
) -> List<Int> {
  with_standby(number, duties_in(shifts), next_week, shortest, longest).map(duty => duty.standby)
}

test "standby follows the last shift until the duty has lasted long enough, gaps and all" {
  shifts = [shift_on(tuesday, at(9, 0), at(9, 30)), shift_on(tuesday, at(10, 30), at(11, 0))]
  expect [0, 1, 2, 3, 4].flat_map(shortest => standbys(shifts, shortest)) == [0, 0, 0, 60, 120]
  expect with_standby(6, duties_in(shifts), [], 3, 8)[0].minutes() == 180
  expect standbys([], 4).is_empty()
}

test "standby stops at the longest duty, which is shorter if the duty's date is in Ramadan" {
  // This one's standby runs into Shawwal.
  last_fast = [shift_on(monday, at(23, 0), at(23, 30))]
  expect [4, 5, 6].flat_map(longest => standbys(last_fast, 4, longest: longest)) == [90, 150, 210]
  expect standbys([shift_on(tuesday, at(23, 0), at(23, 30))], 4, longest: 4) == [210]
}

test "standby stops 12 hours before the next duty" {
  lunch = shift_on(tuesday, at(13, 0), at(14, 0))
  for (start, standby) in [(at(2, 0), 0), (at(4, 59), 179), (at(5, 0), 180), (at(5, 1), 180)] {
    expect standbys([lunch, shift_on(wednesday, start, start + 60)], 4) == [standby, 180]
  }
}

test "standby stops 12 hours before the first shift of the next week" {
  lunch = [shift_on(saturday, at(13, 0), at(14, 0))]
  early = [shift_on(next_sunday, at(3, 0), at(4, 0)), shift_on(next_sunday, at(4, 0), at(5, 0))]
  expect standbys(lunch, 4, next_week: early) == [60]
}

test "standby stops as the day off begins, even in the next week" {
  night = [shift_on(saturday, at(21, 0), at(22, 0))]
  expect [1, 2, 8].flat_map(number => standbys(night, 4, number: number)) == [120, 180, 120]

  // This shift has already reached into Sunday.
  expect standbys([shift_on(saturday, at(23, 30), 1470)], 4, number: 1) == [0]
}
