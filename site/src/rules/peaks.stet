// Finding a demand's peaks, and the clock that each one keeps. The sharpest peak on either clock is
// taken first, and its records are set aside, so that its blur on the other clock can't be mistaken
// for another peak.
import ./contest { Contest, clearly_beats }
import ./hotel { Day }
import ./profile { count_by_slot, record_count }
import ./spans { Span, slot_minutes, span_of }
import ./timetable { Alignment, clock_time, minutes_per_day }

// `records` leaves out any that a sharper peak has already taken.
pub data Peak { span: Span, records: Int }

// A peak's height is the number of records in its busiest quarter of an hour, which is its crest.
data Candidate { span: Span, height: Int }

const crest_slots = 3
const crests_per_day = minutes_per_day / (crest_slots * slot_minutes)

// Fewer records than this may be together by chance.
const lowest_height = 12

// Returns the peaks, the sharpest first. Each is at least twice as high as the day's average.
pub fn find(days: [Day]) -> List<Peak> {
  // Together, the peaks never claim more records than there are.
  claim result.sum(peak => peak.records) <= record_count(days)

  cutoff = max(lowest_height, 2 * record_count(days) / crests_per_day)
  favors_prayers = Contest.of(days).verdict() == :prayers
  var peaks = List<Peak>(), rest = days.list()
  loop {
    best = sharpest(rest, favors_prayers)
    if best.height < cutoff { return peaks }
    before = record_count(rest)
    rest = outside(rest, best.span)
    peaks.push(Peak { span: best.span, records: before - record_count(rest) })
  }
}

fn outside(days: [Day], span: Span) -> List<Day> {
  days.map(
    day => day.with_records(day.records.filter(it => not span.holds(day.timetable, it.minute)))
  )
}

// Where the two clocks do about as well, a peak goes to the one that the whole demand follows.
fn sharpest(days: [Day], favors_prayers: Bool) -> Candidate {
  by_clock = tallest(days, clock_time)
  by_prayer = tallest(days, :nearest_prayer)
  (usual, other) = if favors_prayers { (by_prayer, by_clock) } else { (by_clock, by_prayer) }
  if clearly_beats(other.height, usual.height) { other } else { usual }
}

fn tallest(days: [Day], alignment: Alignment) -> Candidate {
  counts = count_by_slot(days, alignment)
  var first = 0, height = 0
  for slot in 0..=counts.size - crest_slots {
    crest = counts[slot..slot + crest_slots].sum()
    if crest > height { (first, height) = (slot, crest) }
  }

  Candidate { span: spread_from(counts, first, height), height }
}

// A peak reaches out from its crest for as long as the slots are a fifth as high.
fn spread_from(counts: [Int], crest: Int, height: Int) -> Span {
  lowest = max(1, height.ceil_div(5 * crest_slots))
  var first = crest, last = crest + crest_slots - 1
  while first > 0 and counts[first - 1] >= lowest { first -= 1 }
  while last + 1 < counts.size and counts[last + 1] >= lowest { last += 1 }

  // A spike that's narrower than a crest leaves empty slots at the crest's ends.
  while first < last and counts[first] < lowest { first += 1 }
  while first < last and counts[last] < lowest { last -= 1 }

  start = span_of(first)
  Span { ..start, to: start.to + (last - first) * slot_minutes }
}
