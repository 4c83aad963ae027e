import ../rules/spans { Span }

fn hours_of(start: Int, end: Int) -> Text {
  peak = Span { anchor: :midnight, from: start + 10, to: end }
  row_for(Shift { service: :elevator, peak, start, end, expected: 1, busiest: 1, staff: 1 }).hours
}

test "a shift that crosses midnight says which other day it reaches into" {
  expect hours_of(-10, 45) == "23:50–00:45 (from the day before)"
  expect hours_of(1400, 1445) == "23:20–00:05 (into the next day)"
  expect hours_of(0, 1440) == "00:00–00:00"
}
