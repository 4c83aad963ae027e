import ./examples { at, record, summer, summer_day, winter, winter_day }
import ./profile
import ./timetable { clock_time }

fn axis_for(alignment: Alignment) -> Axis { Axis([winter_day(), summer_day()], alignment) }

test "a prayer's lane reaches from its latest day's start to its earliest day's end" {
  expect axis_for(:from(:fajr)).lanes == [Span { anchor: :fajr, from: -340, to: 1190 }]
  expect axis_for(clock_time).lanes == [Span { anchor: :midnight, from: 0, to: 1440 }]
}

test "an axis shows every minute of every day once" (alignment: Alignment) {
  all_day = List.filled_by(minutes_per_day, minute => record(minute))
  counts = profile.count_by_slot([winter_day(all_day), summer_day(all_day)], alignment)
  slots = axis_for(alignment).slots()
  expect Set.of(slots).size == slots.size
  expect slots.sum(slot => counts[slot]) == 2 * minutes_per_day
}

test "a minute's place is in its slot's column" (alignment: Alignment, minute: Minute) {
  axis = axis_for(alignment)
  times = each(winter, summer)
  expect axis.slots()[axis.place_of(times, minute) / 5] == spans.slot_for(times, minute, alignment)
}

test "a drag covers the same slots in either direction, and stops at the ends" {
  axis = axis_for(clock_time)
  expect axis.span_between(at(9, 2), at(9, 58)) == Span { anchor: :midnight, from: 540, to: 600 }
  expect axis.span_between(at(9, 58), at(9, 2)) == Span { anchor: :midnight, from: 540, to: 600 }
  expect axis.span_between(12, -300) == Span { anchor: :midnight, from: 0, to: 15 }
  expect axis.span_between(1440, 2000) == Span { anchor: :midnight, from: 1435, to: 1440 }
}

test "a drag stays in the lane where it began" {
  // Summer's Fajr is 490 minutes before its Dhuhr, so the lane's last minute is the 245th.
  expect axis_for(:nearest_prayer).span_between(340, 1200)
    == Span { anchor: :fajr, from: 0, to: 250 }
}

test "a span is drawn only as far as its own lane goes" {
  axis = axis_for(:nearest_prayer)
  expect axis.extent_of(Span { anchor: :fajr, from: -30, to: 600 }) == (310, 590)
  expect axis.extent_of(Span { anchor: :fajr, from: 250, to: 600 }) is none
  expect axis.extent_of(Span { anchor: :midnight, from: 0, to: 60 }) is none
}
