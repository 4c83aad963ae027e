// Stretches of time that move with a prayer, and the five-minute slots that charts count in.
import ./timetable { Alignment, Anchor, Minute, Timetable, minutes_per_day }

// The minutes from `from` up to but not including `to`, counted from an anchor. A span that's
// anchored to a prayer falls at a different clock time each day.
pub data Span { anchor: Anchor, from: Int, to: Int } where from < to

pub fn Span.minutes(self) -> Int { @to - @from }

pub fn Span.holds(self, times: Timetable, minute: Minute) -> Bool {
  claim result == (times.time_of(@anchor) + @from <= minute < times.time_of(@anchor) + @to)

  @from <= times.minutes_from(@anchor, minute) < @to
}

pub spec fn Span.covers(self, other: Span) -> Bool {
  @anchor == other.anchor and @from <= other.from and other.to <= @to
}

// Returns the hours that the span holds on one day's clock, or none if it misses that day.
pub fn Span.by_clock(self, times: Timetable) -> Span? {
  claim every minute: Minute {
    @holds(times, minute) == (result is some(hours) and hours.from <= minute < hours.to)
  }

  // It names no hours of the days on either side, whose records the span doesn't hold.
  claim if result is some(hours) {
    hours.anchor == :midnight and 0 <= hours.from and hours.to <= minutes_per_day
  }

  from = max(0, times.time_of(@anchor) + @from)
  to = min(minutes_per_day, times.time_of(@anchor) + @to)
  if from < to { Span { anchor: :midnight, from, to } } else { none }
}

pub const slot_minutes = 5

// Each anchor has slots for a whole day on either side of it, so that any record has one to go in.
const slots_per_anchor = 2 * minutes_per_day / slot_minutes
pub const slot_count = Anchor.all.size * slots_per_anchor

pub type Slot = Int where 0 <= it < slot_count

pub fn slot_at(anchor: Anchor, offset: Int) -> Slot {
  require -minutes_per_day <= offset < minutes_per_day

  Int(anchor) * slots_per_anchor + (offset + minutes_per_day) / slot_minutes
}

pub fn span_of(slot: Slot) -> Span {
  from = slot % slots_per_anchor * slot_minutes - minutes_per_day
  Span { anchor: Anchor.all[slot / slots_per_anchor], from, to: from + slot_minutes }
}

pub fn slot_for(times: Timetable, minute: Minute, alignment: Alignment) -> Slot {
  // Read back by the same timetable, the slot is five minutes that really include this one.
  claim span_of(result).holds(times, minute) and span_of(result).minutes() == 5
  claim match alignment {
    :from(anchor) => span_of(result).anchor == anchor
    :nearest_prayer => span_of(result).anchor == times.nearest_prayer(minute)
  }

  anchor = times.anchor_for(minute, alignment)
  slot_at(anchor, times.minutes_from(anchor, minute))
}
