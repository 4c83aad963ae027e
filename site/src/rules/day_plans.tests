import ./examples { booked_plan, march_day, typed_plan }

test "a week is made from its own days and the next Sunday, as far as the almanac goes" {
  almanac = List.filled_by(16, i => march_day(i - 4))
  for (chosen, first, last) in [(-1, 3, 7), (0, 7, 14), (6, 7, 14), (7, 14, 18)] {
    needed = days_needed(almanac, Map(), march_day(chosen).date)
    expect needed.map(day => day.date)
      == time.Date { year: 2027, month: 3, day: first }.through(time.Date {
        year: 2027,
        month: 3,
        day: last,
      })
  }
}

test "a week needs the weeks before it, as far back as their Sundays all have typed guests" {
  almanac = List.filled_by(36, i => march_day(i - 4))
  typed: Typed = Map.of([0, 13, 14, 21], it => (march_day(it).date, typed_plan(it)))
  for (chosen, first, last) in [(2, -4, 7), (13, 7, 14), (14, 7, 21), (27, 7, 28), (28, 28, 31)] {
    expect days_needed(almanac, typed, march_day(chosen).date) == almanac[first + 4..=last + 4]
  }
}

test "a Sunday that has its booked number typed needs no week before it" {
  almanac = List.filled_by(15, i => march_day(i))
  sunday = march_day(7).date
  for (plan, first) in [(booked_plan(7), 7), (typed_plan(7), 0)] {
    expect days_needed(almanac, Map.of([plan], it => (sunday, it)), sunday) == almanac[first..]
  }
}
