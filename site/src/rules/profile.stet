// Many days' records, laid over each other by one alignment.
import ./hotel { Day, Record }
import ./spans { Slot, Span, slot_count, slot_for, span_of }
import ./timetable { Alignment, Timetable }

pub fn record_count(days: [Day]) -> Int { days.sum(day => Int(day.records.size)) }

spec fn in_slot(records: [Record], times: Timetable, alignment: Alignment, slot: Int) -> Int {
  records.count(record => slot_for(times, record.minute, alignment) == slot)
}

// Returns how many records fall in each slot.
pub fn count_by_slot(days: [Day], alignment: Alignment) -> List<Int> {
  // No alignment loses or duplicates a record.
  claim result.size == slot_count and result.sum() == days.sum(day => Int(day.records.size))

  // Each record is placed by its own day's timetable.
  claim every slot in 0..slot_count {
    result[slot] == days.sum(day => in_slot(day.records, day.timetable, alignment, slot))
  }

  var counts = List.filled(slot_count, 0)
  for done, day in days {
    invariant counts.size == slot_count
      and counts.sum() == days[..done].sum(it => Int(it.records.size))

    add_day(edit counts, day, alignment)
  }

  counts
}

// How many of the records are in the span, on their own day.
pub spec fn count_in(span: Span, days: [Day]) -> Int {
  days.sum(day => day.records.count(it => span.holds(day.timetable, it.minute)))
}

// By any alignment, a brush that covers a slot holds all the records that are counted there.
pub proof fn a_span_holds_its_slots(days: [Day], alignment: Alignment, slot: Slot, span: Span) {
  require span.covers(span_of(slot))
  claim count_by_slot(days, alignment)[slot] <= count_in(span, days)
}

fn add_day(edit counts: List<Int>, day: Day, alignment: Alignment) {
  require counts.size == slot_count
  claim counts.size == slot_count and counts.sum() == (old counts).sum() + day.records.size
  claim every slot in 0..slot_count {
    counts[slot] == (old counts)[slot] + in_slot(day.records, day.timetable, alignment, slot)
  }

  for record in day.records {
    counts[slot_for(day.timetable, record.minute, alignment)] += 1
  }
}
