// Standby, which makes a duty up to the shortest duty.
import ./duties {
  DatedShift, Duty, LongestDuty, ShortestDuty, day_off_begins, is_off_at, is_within_longest,
  minutes_allowed, rest_minutes,
}

// `bare` has a week's duties of the person with this number, in order, and `next_week` has their
// shifts after it.
pub fn with_standby(
  number: Int,
  bare: [Duty],
  next_week: [DatedShift],
  shortest: ShortestDuty,
  longest: LongestDuty,
) -> List<Duty> {
  claim result.map(duty => duty.shifts) == bare.map(duty => duty.shifts)
  claim result.flat_map(duty => duty.shifts) == bare.flat_map(duty => duty.shifts)
  claim have_their_standby(number, result, next_week, shortest, longest)

  first_start = next_week.map(shift => shift.start).min()
  List.filled_by(bare.size, i => {
    duty = bare[i]
    var end = duty.start() + min(60 * shortest, minutes_allowed(duty.shifts[0], longest))
    end = min(end, day_off_begins(number, duty.last_shift().end))
    if bare.get(i + 1) is some(next) { end = min(end, next.start() - rest_minutes) }
    if first_start is some(start) { end = min(end, start - rest_minutes) }
    Duty { shifts: duty.shifts, standby: max(0, end - duty.last_shift().end) }
  })
}

// Each duty has all the standby that it may, and no more.
pub spec fn have_their_standby(
  number: Int,
  own: [Duty],
  next_week: [DatedShift],
  shortest: Int,
  longest: Int,
) -> Bool {
  every i, duty in own {
    end = duty.shifts[duty.shifts.size - 1].end + duty.standby
    (duty.standby == 0 or may_stay_until(end, number, own, i, next_week, shortest, longest))
      and not may_stay_until(end + 1, number, own, i, next_week, shortest, longest)
  }
}

spec fn may_stay_until(
  end: Int,
  number: Int,
  own: [Duty],
  i: Int,
  next_week: [DatedShift],
  shortest: Int,
  longest: Int,
) -> Bool {
  0 <= i < own.size
    and end - own[i].shifts[0].start <= 60 * shortest
    and is_within_longest(own[i].shifts[0], end, longest)
    and (i + 1 == own.size or end + 720 <= own[i + 1].shifts[0].start)
    and every shift in next_week { end + 720 <= shift.start }
    and misses_the_day_off(number, own[i].shifts[own[i].shifts.size - 1].end, end)
}

pub spec fn misses_the_day_off(number: Int, from: Int, to: Int) -> Bool {
  every minute in from..to { not is_off_at(number, minute) }
}
