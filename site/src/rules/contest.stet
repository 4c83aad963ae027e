// Which clock a demand follows. The right one gathers its records into less of the day, so each is
// scored by how many records its busiest three hours hold. Those needn't be in one piece. A demand
// may fit in three hours by either clock, and then its busiest hour can still tell them apart.
import ./hotel { Day }
import ./profile
import ./spans { Span, slot_minutes }
import ./timetable { Alignment, clock_time }

// How many of the fullest slots a score adds up.
pub table Window | slots: Int {
  three_hours    | 3 * 60 / slot_minutes
  hour           | 60 / slot_minutes
}

// A handful of records fits in three hours by any clock.
const fewest_records = 200

pub type Verdict = prayers | clock | too_close | too_few

pub data Contest { total: Int, by_clock: Int, by_prayer: Int, window: Window = :three_hours }

// `peaks` are those that are listed beside the verdict.
pub fn Contest.of(days: [Day], peaks: [Span]) -> Contest {
  spec wide = over(:three_hours, days)
  spec close = over(:hour, days)

  // The hour is given exactly when three hours are too close, and it names a clock that has a peak.
  spec has_a_peak = any peak in peaks {
    close.verdict() == if peak.anchor == :midnight { :clock } else { :prayers }
  }

  spec is_settled_by_hour = wide.verdict() == :too_close and has_a_peak
  claim result == if is_settled_by_hour { close } else { wide }

  // Looking closer never overturns a verdict, or gives one on too few records.
  claim wide.verdict() == :too_close or result.verdict() == wide.verdict()

  // The hour's scores never stand above peaks that are all on the clock that lost, or above none.
  claim if result.window == :hour {
    any peak in peaks {
      (peak.anchor == :midnight) == (result.by_clock > result.by_prayer)
    }
  }

  three_hours = over(:three_hours, days)
  if three_hours.verdict() != :too_close { return three_hours }
  hour = over(:hour, days)
  if peaks.any(peak => clock_of(peak) == hour.verdict()) { hour } else { three_hours }
}

fn clock_of(peak: Span) -> Verdict {
  if peak.anchor == :midnight { :clock } else { :prayers }
}

fn over(window: Window, days: [Day]) -> Contest {
  Contest {
    total: profile.record_count(days),
    by_clock: score(days, clock_time, window),
    by_prayer: score(days, :nearest_prayer, window),
    window,
  }
}

fn score(days: [Day], alignment: Alignment, window: Window) -> Int {
  profile.count_by_slot(days, alignment).sorted_by(count => -count)[..window.slots].sum()
}

pub fn Contest.verdict(self) -> Verdict {
  // The clock that scored less is never named, and nor is either one in a tie. The exact claims
  // below cover these two, but only while `has_clear_lead` is right. These stay because they'd
  // catch a slip that was made both there and in the code.
  claim if result == :prayers { @by_prayer > @by_clock }
  claim if result == :clock { @by_clock > @by_prayer }

  // With 200 records, a clock is named exactly when its lead is clear.
  claim (result == :too_few) == (@total < 200)
  claim (result == :prayers) == (@total >= 200 and has_clear_lead(@by_prayer, @by_clock))
  claim (result == :clock) == (@total >= 200 and has_clear_lead(@by_clock, @by_prayer))

  if @total < fewest_records { return :too_few }
  if clearly_beats(@by_prayer, @by_clock) { return :prayers }
  if clearly_beats(@by_clock, @by_prayer) { :clock } else { :too_close }
}

// The score is over 102% of the other, and ahead of it by more than its own square root.
spec fn has_clear_lead(score: Int, other: Int) -> Bool {
  score > other and 100 * score > 102 * other and (score - other) * (score - other) > score
}

// Neither clock is favored, and one that gathers twice as much is never left unnamed.
pub proof fn is_even_handed(total: Int, a: Size, b: Size) {
  require a <= 1_000_000_000 and b <= 1_000_000_000  // A lead is squared, and has to fit an Int.

  spec as_given = Contest { total, by_clock: a, by_prayer: b }.verdict()
  spec swapped = Contest { total, by_clock: b, by_prayer: a }.verdict()
  claim (as_given == :clock) == (swapped == :prayers)
  claim if total >= 200 and a >= 2 * b and a > 4 { as_given == :clock }
}

// A lead has to be over 2%, and more than chance would give, which is about a count's square root.
pub fn clearly_beats(count: Int, other: Int) -> Bool {
  lead = count - other
  lead > 0 and 50 * lead > other and lead * lead > count
}
