// Finding a demand's peaks, and the clock that each one keeps. The sharpest peak on either clock is
// taken first, and its records are set aside, so that its blur on the other clock can't be mistaken
// for another peak.
import ./contest { clearly_beats }
import ./filter { within }
import ./hotel { Day, Record }
import ./profile { a_span_holds_its_slots, count_by_slot, count_in, record_count }
import ./spans { Span, slot_at, slot_count, slot_minutes, span_of }
import ./timetable { Alignment, Anchor, Timetable, clock_time, minutes_per_day }

part proofs/peaks

// `records` leaves out any that a sharper peak has already taken, and `busiest` is how many of them
// are in its crest.
pub data Peak { span: Span, records: Int, busiest: Int }

// A peak's height is the number of records in its busiest quarter of an hour, which is its crest.
const crest_slots = 3
pub const crest_minutes = crest_slots * slot_minutes
const crests_per_day = minutes_per_day / crest_minutes

// Fewer records than this may be together by chance.
const lowest_height = 12

// Some records and the whole history, counted on one clock. `crest` is the first slot of the
// records' busiest quarter of an hour.
data Counted { alignment: Alignment, counts: List<Int>, history: [Int], crest: Int }

fn Counted.of(days: [Day], alignment: Alignment, history: [Int]) -> Counted {
  claim result.alignment == alignment and result.counts == count_by_slot(days, alignment)
  claim 0 <= result.crest <= slot_count - crest_slots
  claim is_level(result.counts, max(0, quarter_hour(result.counts, result.crest)) + 1)

  counts = count_by_slot(days, alignment)
  Counted { alignment, crest: crest_of(counts), counts, history }
}

fn Counted.height(self) -> Int { height_at(@counts, @crest) }

// Returns the peaks, the sharpest first. On one clock or the other, each is at least twice as high
// as the day's average.
//
// Days from one time of year have much the same timetable, so a peak may be as sharp by either
// clock. Then `history` decides, which has the same demand on all the days that there are.
pub fn find(days: [Day], history: [Day]) -> List<Peak> {
  // Together, the peaks never claim more records than there are.
  claim result.sum(peak => peak.records) <= record_count(days)

  // A peak has the records that are in it on their own day, and in no sharper peak, and its crest
  // is the fullest quarter of an hour of those.
  claim are_counted(result, days)
  claim every peak in result { peak.records > 0 }
  claim terminates

  // No rush is missed. By either clock, what the peaks leave has no quarter of an hour that's tall
  // enough to be another.
  claim leaves_no_rush(spans_of(result), days)

  cutoff = max(lowest_height, 2 * record_count(days) / crests_per_day)
  comparable = comparable_to(days, history)
  history_by_clock = count_by_slot(comparable, clock_time)
  history_by_prayer = count_by_slot(comparable, :nearest_prayer)
  var peaks = List<Peak>(), rest = days.list()
  loop {
    invariant rest == left_by(spans_of(peaks), days) and are_counted(peaks, days)
    invariant peaks.sum(peak => peak.records) + rest.sum(day => Int(day.records.size))
      == record_count(days)
    decreases rest.sum(day => Int(day.records.size))

    by_clock = Counted.of(rest, clock_time, history_by_clock)
    by_prayer = Counted.of(rest, :nearest_prayer, history_by_prayer)
    if max(by_clock.height(), by_prayer.height()) < cutoff { return peaks }

    span = if by_clock.height() >= by_prayer.height() {
      sharpest(rest, by_clock, by_prayer, cutoff)
    } else {
      sharpest(rest, by_prayer, by_clock, cutoff)
    }

    (own, others) = split_by(span, rest)
    peak = Peak { span, records: record_count(own), busiest: busiest_from(span.anchor, own) }
    rest = others
    proof one_more_peak(peaks, peak, days)
    peaks.push(peak)
  }
}

// This counts from the anchor itself, since on some days a peak reaches nearer to the next prayer.
fn busiest_from(anchor: Anchor, days: [Day]) -> Int {
  claim is_crest(result, count_by_slot(days, :from(anchor)))

  counts = count_by_slot(days, :from(anchor))
  height_at(counts, crest_of(counts))
}

// Friday's noon rushes come at their own times, so other days' rushes would be mistaken for them.
fn comparable_to(days: [Day], history: [Day]) -> List<Day> {
  claim result == history.filter(
    past => days.any(day => (day.weekday() == :friday) == (past.weekday() == :friday))
  )

  has_friday = days.any(day => day.is_friday())
  has_other = days.any(day => not day.is_friday())
  history.filter(past => if past.is_friday() { has_friday } else { has_other })
}

pub spec fn spans_of(peaks: [Peak]) -> [Span] { peaks.map(peak => peak.span) }

// The same days, without the records that are in any of these spans.
spec fn left_by(taken: [Span], days: [Day]) -> [Day] {
  days.map(day => Day { ..day, records: left_on(taken, day.timetable, day.records) })
}

spec fn left_on(taken: [Span], times: Timetable, records: [Record]) -> [Record] {
  records.filter(it => every span in taken { not span.holds(times, it.minute) })
}

pub spec fn are_counted(peaks: [Peak], days: [Day]) -> Bool {
  every i, peak in peaks { is_counted(peak, left_by(spans_of(peaks[..i]), days)) }
}

spec fn is_counted(peak: Peak, days: [Day]) -> Bool {
  peak.records == count_in(peak.span, days)
    and is_crest(peak.busiest, count_by_slot(only_in(peak.span, days), :from(peak.span.anchor)))
}

// Some three slots in a row hold this many, and none hold more.
spec fn is_crest(busiest: Int, counts: [Int]) -> Bool {
  is_level(counts, busiest + 1)
    and any slot in 0..counts.size - 2 { quarter_hour(counts, slot) == busiest }
}

pub spec fn leaves_no_rush(taken: [Span], days: [Day]) -> Bool {
  opaque
  has_no_rush(left_by(taken, days), cutoff_for(days))
}

spec fn cutoff_for(days: [Day]) -> Int { max(12, 2 * days.sum(day => Int(day.records.size)) / 96) }

spec fn has_no_rush(days: [Day], cutoff: Int) -> Bool {
  is_level(count_by_slot(days, clock_time), cutoff)
    and is_level(count_by_slot(days, :nearest_prayer), cutoff)
}

spec fn is_level(counts: [Int], cutoff: Int) -> Bool {
  every slot in 0..counts.size - 2 { quarter_hour(counts, slot) < cutoff }
}

spec fn quarter_hour(counts: [Int], slot: Int) -> Int {
  if 0 <= slot < counts.size - 2 { counts[slot] + counts[slot + 1] + counts[slot + 2] } else { 0 }
}

spec fn only_in(span: Span, days: [Day]) -> [Day] {
  days.map(day => Day {
    ..day,
    records: day.records.filter(it => span.holds(day.timetable, it.minute)),
  })
}

spec fn without(span: Span, days: [Day]) -> [Day] {
  days.map(day => Day {
    ..day,
    records: day.records.filter(it => not span.holds(day.timetable, it.minute)),
  })
}

// Returns the same days twice, with their records in the span and with the rest. Two filters would
// make the whole search a quarter slower.
fn split_by(span: Span, days: [Day]) -> (List<Day>, List<Day>) {
  claim result.0 == only_in(span, days) and result.1 == without(span, days)
  claim result.0.sum(day => Int(day.records.size)) == count_in(span, days)
  claim result.1.sum(day => Int(day.records.size)) + count_in(span, days)
    == days.sum(day => Int(day.records.size))

  var inside = List<Day>(), outside = List<Day>()
  for day in days {
    var held = List<Record>(), rest = List<Record>()
    for record in day.records {
      if span.holds(day.timetable, record.minute) { held.push(record) } else { rest.push(record) }
    }

    inside.push(day.with_records(held))
    outside.push(day.with_records(rest))
  }

  (inside, outside)
}

// Returns the leader's tallest peak, on whichever clock it keeps.
fn sharpest(days: [Day], leader: Counted, other: Counted, cutoff: Int) -> Span {
  proved require leader.counts == count_by_slot(days, leader.alignment)
  proved require other.counts == count_by_slot(days, other.alignment)
  proved require 0 <= leader.crest <= slot_count - crest_slots
    and quarter_hour(leader.counts, leader.crest) >= lowest_height
  claim count_in(result, days) > 0

  span = spread_from(leader.counts, leader.crest, cutoff)
  proof a_span_holds_its_slots(days, leader.alignment, slot_at(span.anchor, span.from), span)
  if towers_over(leader.height(), other.height()) { return span }

  // The other clock's tallest may be a different rush, so look for this one's records there.
  twin = crest_of(count_by_slot(within(days, span), other.alignment))
  if towers_over(leader.height(), height_at(other.counts, twin)) { return span }

  // A prayer has to be clearly the better guide, or the peak keeps the wall clock.
  (own, rival) = (height_near(leader.history, leader.crest), height_near(other.history, twin))
  keeps_own_clock = if leader.alignment == clock_time {
    not clearly_beats(rival, own)
  } else {
    clearly_beats(own, rival)
  }

  if keeps_own_clock { return span }
  moved = spread_from(other.counts, twin, cutoff)
  proof a_span_holds_its_slots(days, other.alignment, slot_at(moved.anchor, moved.from), moved)
  moved
}

// The leader was picked for being the taller, so it takes twice what chance gives to be sure.
fn towers_over(height: Int, other: Int) -> Bool {
  lead = height - other
  lead > 0 and lead * lead > 4 * height
}

// A few days' crest can be a little off the history's, by chance or on a floor that leaves early.
fn height_near(counts: [Int], crest: Int) -> Int {
  var height = 0
  for slot in max(0, crest - crest_slots)..=min(counts.size - crest_slots, crest + crest_slots) {
    height = max(height, height_at(counts, slot))
  }

  height
}

fn crest_of(counts: [Int]) -> Int {
  require counts.size >= crest_slots
  claim 0 <= result <= counts.size - crest_slots
  claim is_level(counts, max(0, quarter_hour(counts, result)) + 1)

  var crest = 0, height = 0
  for slot in 0..counts.size - crest_slots + 1 {
    invariant 0 <= crest <= counts.size - crest_slots
      and height <= max(0, quarter_hour(counts, crest))
    invariant every earlier in 0..slot { quarter_hour(counts, earlier) <= height }

    if height_at(counts, slot) > height { (crest, height) = (slot, height_at(counts, slot)) }
  }

  crest
}

fn height_at(counts: [Int], crest: Int) -> Int {
  claim result == quarter_hour(counts, crest)

  counts[crest..crest + crest_slots].sum()
}

// One quiet slot doesn't end a peak if there's enough just past it to look like another. `step` is
// −1 to the left of the crest, and 1 to its right.
fn reaches(counts: [Int], slot: Int, step: Int, lowest: Int, cutoff: Int) -> Bool {
  if counts[slot] >= lowest { return true }
  past = if step < 0 { slot - crest_slots } else { slot + 1 }
  0 <= past <= counts.size - crest_slots
    and counts[slot + step] >= lowest
    and height_at(counts, past) >= cutoff
}

// A peak reaches out from its crest until it falls below a fifth of its height. A tall one goes
// right down to the cutoff, or its shoulder would be left to look like another.
fn spread_from(counts: [Int], crest: Int, cutoff: Int) -> Span {
  proved require counts.size == slot_count
    and 0 <= crest <= slot_count - crest_slots
    and quarter_hour(counts, crest) > 0
  claim -minutes_per_day <= result.from < minutes_per_day
  claim result.covers(span_of(slot_at(result.anchor, result.from)))
  claim counts[slot_at(result.anchor, result.from)] > 0

  foot = min(height_at(counts, crest).ceil_div(5), cutoff)
  lowest = max(1, foot.ceil_div(crest_slots))
  var first = crest, last = crest + crest_slots - 1
  while first > 0 and reaches(counts, first - 1, -1, lowest, cutoff) { first -= 1 }
  while last + 1 < counts.size and reaches(counts, last + 1, 1, lowest, cutoff) { last += 1 }

  // A spike that's narrower than a crest leaves empty slots at the crest's ends.
  spec top = if counts[crest] >= lowest {
    crest
  } else if counts[crest + 1] >= lowest {
    crest + 1
  } else {
    crest + 2
  }

  while first < last and counts[first] < lowest {
    invariant 0 <= first <= top <= last < counts.size

    first += 1
  }

  while first < last and counts[last] < lowest { last -= 1 }

  span_over(first, last)
}

// A click finds the top within `aim_slots` of it, and takes at most `flank_slots` on each side.
const aim_slots = 3
const flank_slots = 9

// Returns the rise that someone means by pointing at a slot, down to a third of its height.
pub fn around(counts: [Int], slot: Int) -> Span? {
  var top = slot
  for near in max(0, slot - aim_slots)..min(counts.size, slot + aim_slots + 1) {
    if counts[near] > counts[top] { top = near }
  }

  if counts[top] == 0 { return none }
  var first = top, last = top
  while first > max(0, top - flank_slots) and 3 * counts[first - 1] >= counts[top] { first -= 1 }
  while last < min(counts.size - 1, top + flank_slots) and 3 * counts[last + 1] >= counts[top] {
    last += 1
  }

  span_over(first, last)
}

fn span_over(first: Int, last: Int) -> Span {
  start = span_of(first)
  Span { ..start, to: start.to + (last - first) * slot_minutes }
}
