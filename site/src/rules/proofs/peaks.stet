// Lemmas about what's left of the records as peaks are set aside.
part of peaks

proof fn one_more_peak(peaks: [Peak], peak: Peak, days: [Day]) {
  require are_counted(peaks, days) and is_counted(peak, left_by(spans_of(peaks), days))
  claim are_counted(peaks + [peak], days)
  claim left_by(spans_of(peaks + [peak]), days)
    == without(peak.span, left_by(spans_of(peaks), days))

  spec taken = spans_of(peaks)
  prove spans_of(peaks + [peak]) == taken + [peak.span]
  prove every day in days {
    left_on(taken + [peak.span], day.timetable, day.records)
      == left_on(taken, day.timetable, day.records)
        .filter(it => not peak.span.holds(day.timetable, it.minute))
  } by {
    one_more_on_a_day(taken, peak.span, day.timetable, day.records)
  }
}

proof fn one_more_on_a_day(taken: [Span], span: Span, times: Timetable, records: [Record]) {
  claim left_on(taken + [span], times, records)
    == left_on(taken, times, records).filter(it => not span.holds(times, it.minute))

  if records.size > 0 {
    one_more_on_a_day(taken, span, times, records[..records.size - 1])
  }
}

pub proof fn order_is_ignored(a: [Span], b: [Span], days: [Day]) {
  require is_permutation(a, b)
  claim leaves_no_rush(a, days) == leaves_no_rush(b, days)

  prove every day in days {
    left_on(a, day.timetable, day.records) == left_on(b, day.timetable, day.records)
  } by {
    order_is_ignored_on_a_day(a, b, day.timetable, day.records)
  }
}

proof fn order_is_ignored_on_a_day(a: [Span], b: [Span], times: Timetable, records: [Record]) {
  require is_permutation(a, b)
  claim left_on(a, times, records) == left_on(b, times, records)

  if records.size > 0 {
    order_is_ignored_on_a_day(a, b, times, records[..records.size - 1])
  }
}
