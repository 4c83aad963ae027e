// Finding a demand's peaks, and the clock that each one keeps. The sharpest peak on either clock is
// taken first, and its records are set aside, so that its blur on the other clock can't be mistaken
// for another peak.
import ./contest { clearly_beats }
import ./hotel { Day }
import ./profile { count_by_slot, record_count }
import ./spans { Span, slot_minutes, span_of }
import ./timetable { clock_time, minutes_per_day }

// `records` leaves out any that a sharper peak has already taken.
pub data Peak { span: Span, records: Int }

// A peak's height is the number of records in its busiest quarter of an hour, which is its crest.
// `height_in_history` is how many the whole history has in that same quarter of an hour.
data Candidate { span: Span, height: Int, height_in_history: Int }

const crest_slots = 3
const crests_per_day = minutes_per_day / (crest_slots * slot_minutes)

// Fewer records than this may be together by chance.
const lowest_height = 12

// Returns the peaks, the sharpest first. Each is at least twice as high as the day's average.
//
// Days from one time of year have much the same timetable, so a peak may be as sharp by either
// clock. Then `history` decides, which has the same demand on all the days that there are.
pub fn find(days: [Day], history: [Day]) -> List<Peak> {
  // Together, the peaks never claim more records than there are.
  claim result.sum(peak => peak.records) <= record_count(days)

  cutoff = max(lowest_height, 2 * record_count(days) / crests_per_day)
  history_by_clock = count_by_slot(history, clock_time)
  history_by_prayer = count_by_slot(history, :nearest_prayer)
  var peaks = List<Peak>(), rest = days.list()
  loop {
    by_clock = tallest(count_by_slot(rest, clock_time), history_by_clock, cutoff)
    by_prayer = tallest(count_by_slot(rest, :nearest_prayer), history_by_prayer, cutoff)
    best = sharper(by_clock, by_prayer)
    if best.height < cutoff { return peaks }
    before = record_count(rest)
    rest = outside(rest, best.span)
    peaks.push(Peak { span: best.span, records: before - record_count(rest) })
  }
}

fn outside(days: [Day], span: Span) -> List<Day> {
  days.map(
    day => day.with_records(day.records.filter(it => not span.holds(day.timetable, it.minute)))
  )
}

fn sharper(a: Candidate, b: Candidate) -> Candidate {
  if clearly_beats(a.height, b.height) { return a }
  if clearly_beats(b.height, a.height) { return b }
  if b.height_in_history > a.height_in_history { b } else { a }
}

fn tallest(counts: [Int], history: [Int], cutoff: Int) -> Candidate {
  var crest = 0, height = 0
  for slot in 0..=counts.size - crest_slots {
    if height_at(counts, slot) > height { (crest, height) = (slot, height_at(counts, slot)) }
  }

  // A tall peak goes right down to the cutoff, or its shoulder would be left to look like another.
  Candidate {
    span: spread_from(counts, crest, min(height.ceil_div(5), cutoff)),
    height,
    height_in_history: height_at(history, crest),
  }
}

fn height_at(counts: [Int], crest: Int) -> Int { counts[crest..crest + crest_slots].sum() }

// A peak reaches out from its crest until it falls below the height `foot`.
fn spread_from(counts: [Int], crest: Int, foot: Int) -> Span {
  lowest = max(1, foot.ceil_div(crest_slots))
  var first = crest, last = crest + crest_slots - 1
  while first > 0 and counts[first - 1] >= lowest { first -= 1 }
  while last + 1 < counts.size and counts[last + 1] >= lowest { last += 1 }

  // A spike that's narrower than a crest leaves empty slots at the crest's ends.
  while first < last and counts[first] < lowest { first += 1 }
  while first < last and counts[last] < lowest { last -= 1 }

  span_over(first, last)
}

// A click finds the top within `aim_slots` of it, and takes at most `flank_slots` on each side.
const aim_slots = 3
const flank_slots = 9

// Returns the rise that someone means by pointing at a slot, down to a third of its height.
pub fn around(counts: [Int], slot: Int) -> Span? {
  var top = slot
  for near in max(0, slot - aim_slots)..min(counts.size, slot + aim_slots + 1) {
    if counts[near] > counts[top] { top = near }
  }

  if counts[top] == 0 { return none }
  var first = top, last = top
  while first > max(0, top - flank_slots) and 3 * counts[first - 1] >= counts[top] { first -= 1 }
  while last < min(counts.size - 1, top + flank_slots) and 3 * counts[last + 1] >= counts[top] {
    last += 1
  }

  span_over(first, last)
}

fn span_over(first: Int, last: Int) -> Span {
  start = span_of(first)
  Span { ..start, to: start.to + (last - first) * slot_minutes }
}
