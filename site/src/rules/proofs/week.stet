// The rest from one week's roster to the next.
part of week

// However many weeks have typed guests, one whose Sunday has some gives nobody a shift within 12
// hours of their duties in the week before's roster, standby included.
pub proof fn a_typed_sunday_begins_rested(
  booked: [DayPlan],
  typed: Typed,
  date: time.Date,
  week_before: time.Date,
  settings: Settings,
  service: Service,
) {
  require any typed_date, _ in typed { typed_date.day_number() == sunday_of(date) }
  require sunday_of(week_before) == sunday_of(date) - 7
  require Week.of(booked, typed, date, settings) returns _
  require Week.of(booked, typed, week_before, settings) returns _

  spec week = Week.of(booked, typed, date, settings)
  spec earlier = Week.of(booked, typed, week_before, settings)

  require schedules_in(earlier.roster, service) returns _

  claim every schedule in schedules_in(earlier.roster, service) {
    every duty in schedule.duties {
      every shift in worked_by(week.roster.crews, schedule.person) {
        duty.end() + 720 <= shift.start or shift.end + 720 <= duty.start()
      }
    }
  }

  sunday = sunday_of(date)
  prove roster_for(booked, typed, sunday, settings) returns _
  before = stints_on_duty(earlier.roster)
  prove are_rested_from(week.roster.crews, before + stints_in(week.roster.next_sunday)) by {
    unfold roster_for(booked, typed, sunday, settings) 1
  }

  prove are_rested_from(week.roster.crews, before)
  prove every schedule in schedules_in(earlier.roster, service) {
    every duty in schedule.duties {
      before.has(Stint { person: schedule.person, start: duty.start(), end: duty.end() })
    }
  }

  prove every stint in before {
    every shift in worked_by(week.roster.crews, stint.person) {
      stint.end + 720 <= shift.start or shift.end + 720 <= stint.start
    }
  }
}
