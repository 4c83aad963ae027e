// A chart's time axis. It has a lane for each anchor in use, side by side, and a place on it is
// counted in minutes from its left end.
import ./hotel { Day }
import ./spans { Slot, Span, slot_minutes }
import ./timetable { Alignment, Anchor, Minute, Timetable, minutes_per_day, prayers }

pub type Axis { pub readonly alignment: Alignment, pub readonly lanes: List<Span> }
  // No anchor has two lanes, and each lane is made of whole slots.
  claim every later in 0..@lanes.size {
    every earlier in 0..later { Int(@lanes[earlier].anchor) < Int(@lanes[later].anchor) }
  }
  claim every lane in @lanes { is_whole_slots(lane) }

spec fn is_whole_slots(lane: Span) -> Bool {
  lane.from % 5 == 0
    and lane.to % 5 == 0
    and -minutes_per_day <= lane.from
    and lane.to <= minutes_per_day
}

pub fn Axis.new(days: [Day], alignment: Alignment) -> Axis {
  claim result.alignment == alignment

  // Every minute of every day has a lane to go in.
  claim every day in days {
    every minute: Minute {
      any lane in result.lanes {
        lane.anchor == day.timetable.anchor_for(minute, alignment)
          and lane.holds(day.timetable, minute)
      }
    }
  }

  anchors: List<Anchor> = match alignment {
    :from(anchor) => [anchor]
    :nearest_prayer => prayers
  }

  Axis { alignment, lanes: anchors.map(anchor => lane_for(days, anchor, alignment)) }
}

fn lane_for(days: [Day], anchor: Anchor, alignment: Alignment) -> Span {
  claim result.anchor == anchor and is_whole_slots(result)

  // No minute of any day falls off the end of its lane.
  claim every day in days {
    every minute: Minute {
      if day.timetable.anchor_for(minute, alignment) == anchor {
        result.holds(day.timetable, minute)
      }
    }
  }

  var before = 0, after = 0
  for day in days {
    (first, last) = reach(day.timetable, anchor, alignment)
    before = max(before, day.timetable.time_of(anchor) - first)
    after = max(after, last - day.timetable.time_of(anchor))
  }

  Span { anchor, from: -round_up(before), to: round_up(after + 1) }
}

// Returns the first and the last minute of a day that are counted from this anchor.
fn reach(times: Timetable, anchor: Anchor, alignment: Alignment) -> (Int, Int) {
  last_minute = minutes_per_day - 1
  if alignment != :nearest_prayer { return (0, last_minute) }
  match anchor {
    :midnight => (0, 0)
    :fajr => (0, (times.fajr + times.dhuhr) / 2)
    :dhuhr => ((times.fajr + times.dhuhr) / 2 + 1, (times.dhuhr + times.asr) / 2)
    :asr => ((times.dhuhr + times.asr) / 2 + 1, (times.asr + times.maghrib) / 2)
    :maghrib => ((times.asr + times.maghrib) / 2 + 1, (times.maghrib + times.isha) / 2)
    :isha => ((times.maghrib + times.isha) / 2 + 1, last_minute)
  }
}

// Returns how many of a slot's five minutes one day has. Halfway between two prayers, and near
// midnight, that depends on its timetable.
pub fn minutes_in(slot: Slot, times: Timetable, alignment: Alignment) -> Int {
  // They're just the minutes whose records are counted in it.
  claim result
    == range_list(0, minutes_per_day).count(minute => is_in_slot(minute, slot, times, alignment))

  span = spans.span_of(slot)
  origin = times.time_of(span.anchor)
  is_anchor_in_use = times.anchor_for(origin, alignment) == span.anchor
  if not is_anchor_in_use { return 0 }
  (first, last) = reach(times, span.anchor, alignment)
  (from, to) = (max(first, origin + span.from), min(last + 1, origin + span.to))
  proof count_of_run(slot, times, alignment, from, to, minutes_per_day)
  max(0, to - from)
}

spec fn is_in_slot(minute: Int, slot: Slot, times: Timetable, alignment: Alignment) -> Bool {
  0 <= minute < minutes_per_day and spans.slot_for(times, minute, alignment) == slot
}

// If a slot has the minutes in one run, this is how many of them come before `end`.
proof fn count_of_run(
  slot: Slot,
  times: Timetable,
  alignment: Alignment,
  from: Int,
  to: Int,
  end: Int,
) {
  require 0 <= from and 0 <= end <= minutes_per_day
  require every minute in 0..minutes_per_day {
    is_in_slot(minute, slot, times, alignment) == (from <= minute < to)
  }

  claim range_list(0, end).count(minute => is_in_slot(minute, slot, times, alignment))
    == max(0, min(to, end) - from)

  if end > 0 { count_of_run(slot, times, alignment, from, to, end - 1) }
}

fn round_up(minutes: Int) -> Int { minutes.ceil_div(slot_minutes) * slot_minutes }

pub fn Axis.length(self) -> Int { @lanes.sum(lane => lane.minutes()) }

// The slots that the axis shows, from left to right.
pub fn Axis.slots(self) -> List<Slot> {
  claim is_ascending(result)
  claim every slot: Slot {
    result.has(slot) == any lane in @lanes { lane.covers(spans.span_of(slot)) }
  }

  var slots = List<Slot>()
  for lane in @lanes { slots.append(slots_in(lane)) }
  slots
}

spec fn is_ascending(slots: [Slot]) -> Bool {
  every later in 0..slots.size {
    every earlier in 0..later { slots[earlier] < slots[later] }
  }
}

fn slots_in(lane: Span) -> List<Slot> {
  proved require is_whole_slots(lane)
  claim is_ascending(result)
  claim every slot: Slot { result.has(slot) == lane.covers(spans.span_of(slot)) }

  first = spans.slot_at(lane.anchor, lane.from)
  count = lane.minutes() / slot_minutes
  found: List<Slot> = List.filled_by(count, i => first + i)
  prove every slot in first..first + count { found[slot - first] == slot }
  found
}

// An axis that's made for some days shows each of their minutes in just one of its columns.
pub proof fn shows_each_minute_once(days: [Day], alignment: Alignment, day: Day, minute: Minute) {
  require days.has(day)

  spec slots = Axis(days, alignment).slots()
  claim slots.has(spans.slot_for(day.timetable, minute, alignment)) and is_ascending(slots)
}

// Returns the place of the anchor itself, or none if it has no lane here.
pub fn Axis.origin_of(self, anchor: Anchor) -> Int? {
  var left = 0
  for lane in @lanes {
    if lane.anchor == anchor { return left - lane.from }
    left += lane.minutes()
  }

  none
}

pub fn Axis.place_of(self, times: Timetable, minute: Minute) -> Int {
  anchor = times.anchor_for(minute, @alignment)
  origin = @origin_of(anchor) else panic("each of an alignment's anchors has a lane")
  origin + times.minutes_from(anchor, minute)
}

// A place that's off either end gives the slot at that end.
pub fn Axis.slot_at(self, place: Int) -> Slot {
  slots = @slots()
  slots[(place / slot_minutes).clamp(0, slots.size - 1)]
}

// Returns the places where a span begins and ends, if any of it is in its anchor's lane.
pub fn Axis.extent_of(self, span: Span) -> (Int, Int)? {
  lane = try @lanes.first_where(it => it.anchor == span.anchor)
  origin = try @origin_of(span.anchor)
  (from, to) = (max(span.from, lane.from), min(span.to, lane.to))
  if from < to { (origin + from, origin + to) } else { none }
}

// Returns the whole slots that a drag covers, in either direction. It stays in the lane where it
// began, since a span is counted from one anchor.
pub fn Axis.span_between(self, start: Int, end: Int) -> Span {
  first = spans.span_of(@slot_at(start))
  lane = @lanes.first_where(it => it.anchor == first.anchor) else panic("the slot is in a lane")
  moved = (end.floor_div(slot_minutes) - start.floor_div(slot_minutes)) * slot_minutes
  last = (first.from + moved).clamp(lane.from, lane.to - slot_minutes)
  Span {
    anchor: lane.anchor,
    from: min(first.from, last),
    to: max(first.from, last) + slot_minutes,
  }
}
