// The roster of one date's week, which leaves people their rest from the weeks on either side.
import time
import ./day_plans {
  DayPlan, Typed, as_typed, days_of_week, days_per_week, is_in_order, looks_back, planned,
  shifts_from, sunday_of,
}
import ./duties { DatedShift }
import ./hotel { Day, Service }
import ./roster {
  Crew, Roster, Settings, Stint, are_rested_from, begin_alike, fill, is_filled, is_lawful,
  stints_in, the_same_start_has_the_same_crews, worked_by,
}
import ./schedules { schedules_in, stints_on_duty }

part proofs/rest_between_weeks

// `unlimited` has the crews that there would be with everyone to hand.
pub data Week { days: List<Day>, roster: Roster, unlimited: List<Crew> }

// `booked` has the plans of `days_needed` for their bookings.
pub fn Week.of(booked: [DayPlan], typed: Typed, date: time.Date, settings: Settings) -> Week {
  // The week has each shift of its own dates' plans once, in order, and no other.
  spec shifts = result.roster.crews.map(crew => crew.shift)
  claim is_permutation(shifts, planned(as_typed(booked, typed), sunday_of(date), 7))
    and is_in_order(shifts)
  claim is_lawful(result.roster.crews, settings.longest_duty)

  // Standby is worked out by these settings, and against the next Sunday's booked shifts.
  spec next_shifts = result.roster.next_sunday.map(crew => crew.shift)
  claim result.roster.settings == settings
  claim is_permutation(next_shifts, planned(booked, sunday_of(date) + 7, 1))

  // No shift has more people than places, or the same one twice, or one who isn't to hand.
  claim every crew in result.roster.crews { is_to_hand(crew, settings) }

  sunday = sunday_of(date)
  roster = roster_for(booked, typed, sunday, settings)
  no_limit = Settings { ..settings, to_hand: Map() }
  Week {
    days: days_of_week(booked, sunday),
    unlimited: if settings == no_limit {
      roster.crews
    } else {
      roster_for(booked, typed, sunday, no_limit).crews
    },
    roster,
  }
}

fn roster_for(booked: [DayPlan], typed: Typed, sunday: Int, settings: Settings) -> Roster {
  claim every crew in result.crews { is_to_hand(crew, settings) }

  before = if looks_back(typed, sunday) {
    stints_on_duty(roster_for(booked, typed, sunday - days_per_week, settings))
  } else {
    []
  }

  // Only the next Sunday's shifts come within 12 hours of this week's duties. They're filled before
  // the rest of their own week, so who takes them doesn't depend on it.
  next_sunday = fill(shifts_from(booked, sunday + days_per_week, 1), [], settings)
  shifts = shifts_from(as_typed(booked, typed), sunday, days_per_week)
  crews = fill(shifts, before + stints_in(next_sunday), settings)
  Roster { crews, next_sunday, settings: copy settings }
}

spec fn is_to_hand(crew: Crew, settings: Settings) -> Bool {
  crew.numbers.size <= crew.shift.staff and every j, number in crew.numbers {
    1 <= number <= (settings.to_hand.get(crew.shift.service) else number)
      and every i in 0..j { crew.numbers[i] < number }
  }
}
