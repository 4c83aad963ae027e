// Standby, which makes a short duty up to the shortest duty.
import ./duties {
  DatedShift, Duty, LongestDuty, ShortestDuty, is_short_enough, minutes_allowed, rest_minutes,
}

// `bare` has one person's duties in a week, in order, and `next_week` has their shifts after it.
pub fn with_standby(
  bare: [Duty],
  next_week: [DatedShift],
  shortest: ShortestDuty,
  longest: LongestDuty,
) -> List<Duty> {
  claim result.map(duty => duty.shifts) == bare.map(duty => duty.shifts)
  claim have_their_standby(result, next_week, shortest, longest)

  List.filled_by(bare.size, i => {
    duty = bare[i]
    var end = duty.start() + min(60 * shortest, minutes_allowed(duty.shifts[0], longest))
    if bare.get(i + 1) is some(next) { end = min(end, next.start() - rest_minutes) }
    for shift in next_week { end = min(end, shift.start - rest_minutes) }
    Duty { shifts: duty.shifts, standby: max(0, end - duty.last_shift().end) }
  })
}

// Each duty has all the standby that it may, and no more.
pub spec fn have_their_standby(
  own: [Duty],
  next_week: [DatedShift],
  shortest: Int,
  longest: Int,
) -> Bool {
  every i, duty in own {
    end = duty.shifts[duty.shifts.size - 1].end + duty.standby
    (duty.standby == 0 or may_stay_until(end, own, i, next_week, shortest, longest))
      and not may_stay_until(end + 1, own, i, next_week, shortest, longest)
  }
}

spec fn may_stay_until(
  end: Int,
  own: [Duty],
  i: Int,
  next_week: [DatedShift],
  shortest: Int,
  longest: Int,
) -> Bool {
  0 <= i < own.size
    and end - own[i].shifts[0].start <= 60 * shortest
    and is_short_enough(own[i].shifts[0], end, longest)
    and (i + 1 == own.size or end + 720 <= own[i + 1].shifts[0].start)
    and every shift in next_week { end + 720 <= shift.start }
}
