import ./examples { at, civil, monday, shift_on, sunday, tuesday, wednesday }

test "number 1 is off on Sundays, 7 on Saturdays, and 8 on Sundays again" {
  expect [1, 2, 7, 8, 99].map(day_off) == [:sunday, :monday, :saturday, :sunday, :sunday]
  shifts = [shift_on(monday, at(9, 0), at(10, 0))]
  expect [1, 2, 3, 9].map(number => may_work(number, shifts, 8)) == [true, false, true, false]
}

test "a day off goes by a shift's date, and not by the hours that it reaches into" {
  expect may_work(2, [shift_on(sunday, at(23, 30), 1470)], 8)
  expect not may_work(2, [shift_on(monday, -30, 30)], 8)
}

test "shifts with under 12 hours between them make one duty, of the first one's date" {
  evening = shift_on(tuesday, at(20, 0), at(21, 0))
  joined = duties_in([evening, shift_on(wednesday, at(8, 59), at(9, 30))])
  expect joined.map(it => (it.date(), it.minutes())) == [(civil("2027-03-09"), 810)]
  apart = duties_in([evening, shift_on(wednesday, at(9, 0), at(9, 30))])
  expect apart.map(it => (it.date().day, it.minutes())) == [(9, 60), (10, 30)]
  expect duties_in([]).is_empty()
}

test "one shift may start as another ends, but no sooner" {
  first = shift_on(tuesday, at(9, 0), at(10, 0))
  expect may_work(1, [first, shift_on(tuesday, at(10, 0), at(11, 0))], 8)
  expect not may_work(1, [first, shift_on(tuesday, at(9, 59), at(11, 0))], 8)
}

test "nobody has two duties of one date" {
  early = shift_on(tuesday, at(0, 0), at(1, 0))
  expect not may_work(1, [early, shift_on(tuesday, at(22, 0), at(23, 0))], 12)
  expect may_work(1, [early, shift_on(wednesday, -10, at(1, 0))], 12)
}

test "a duty is two hours shorter if its own date is in Ramadan" {
  expect may_work(1, [shift_on(tuesday, 0, at(8, 0))], 8)
  expect not may_work(1, [shift_on(tuesday, 0, at(8, 1))], 8)

  // This one ends in Shawwal.
  last_fast = shift_on(monday, at(22, 0), at(23, 0))
  expect may_work(1, [last_fast, shift_on(tuesday, at(3, 0), at(4, 0))], 8)
  expect not may_work(1, [last_fast, shift_on(tuesday, at(3, 0), at(4, 1))], 8)
}
