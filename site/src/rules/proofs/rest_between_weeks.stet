// The rest from one week's roster to the next. Before a Sunday with typed guests, the later week
// gives way, and before a Sunday with its booked guests, the earlier one does. Nothing calls these
// two proofs, since each is a result in itself.
part of week

// However many weeks have typed guests, one whose Sunday has other than its booked number gives
// nobody a shift within 12 hours of their duties in the week before's roster, standby included.
pub proof fn a_typed_sunday_begins_rested(
  booked: [DayPlan],
  typed: Typed,
  date: time.Date,
  week_before: time.Date,
  settings: Settings,
  service: Service,
) {
  require any typed_date, plan in typed {
    typed_date.day_number() == sunday_of(date) and plan.guests != plan.day.guest_count()
  }

  require sunday_of(week_before) == sunday_of(date) - 7
  require Week.of(booked, typed, date, settings) returns _
  require Week.of(booked, typed, week_before, settings) returns _

  spec week = Week.of(booked, typed, date, settings)
  spec earlier = Week.of(booked, typed, week_before, settings)

  require schedules_in(earlier.roster, service) returns _

  claim every schedule in schedules_in(earlier.roster, service) {
    every duty in schedule.duties {
      every shift in worked_by(week.roster.crews, schedule.person) {
        duty.end() + 720 <= shift.start or shift.end + 720 <= duty.start()
      }
    }
  }

  sunday = sunday_of(date)
  prove roster_for(booked, typed, sunday, settings) returns _
  before = stints_on_duty(earlier.roster)
  prove are_rested_from(week.roster.crews, before + stints_in(week.roster.next_sunday)) by {
    unfold roster_for(booked, typed, sunday, settings) 1
  }

  prove are_rested_from(week.roster.crews, before)
  prove every schedule in schedules_in(earlier.roster, service) {
    every duty in schedule.duties {
      before.has(Stint { person: schedule.person, start: duty.start(), end: duty.end() })
    }
  }

  stints_rest_their_people(week.roster.crews, before)
}

proof fn stints_rest_their_people(crews: [Crew], stints: [Stint]) {
  require are_rested_from(crews, stints)
  claim every stint in stints {
    every shift in worked_by(crews, stint.person) {
      stint.end + 720 <= shift.start or shift.end + 720 <= stint.start
    }
  }
}

// A `week` is filled around its own idea of the next `sunday`, and that's enough to keep everyone's
// shifts 12 hours from theirs in the whole of the real `next` week. The two have to begin with the
// same `early` shifts, which are all that are near this week, and aren't near any other. It isn't
// proved that the weeks from `Week.of` meet these conditions, so their rest is only tested.
pub proof fn the_next_week_begins_rested(
  week: [Crew],
  sunday: [Crew],
  next: [Crew],
  beyond: [Stint],
  early: Int,
  settings: Settings,
) {
  require are_rested_from(week, stints_in(sunday))
  require is_filled(sunday, [], settings) and is_filled(next, beyond, settings)
  require begin_alike(sunday, next, beyond, early)
  require every i in early..next.size {
    every crew in week { are_far_apart(next[i].shift, crew.shift) }
  }

  claim every crew in week {
    every later in next {
      crew.shift.service != later.shift.service
        or are_far_apart(crew.shift, later.shift)
        or every number in crew.numbers { not later.numbers.has(number) }
    }
  }

  the_same_start_has_the_same_crews(sunday, next, beyond, early, settings)
}

spec fn are_far_apart(a: DatedShift, b: DatedShift) -> Bool {
  a.end + 720 <= b.start or b.end + 720 <= a.start
}
