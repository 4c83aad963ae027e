// The rest from one week's roster to the next.
part of week

// However many weeks have typed guests, one whose Sunday has some gives nobody a shift within 12
// hours of their duties in the week before's roster, standby included.
pub proof fn a_typed_sunday_begins_rested(
  booked: [DayPlan],
  typed: Typed,
  date: time.Date,
  week_before: time.Date,
  settings: Settings,
  service: Service,
) {
  require any typed_date, _ in typed { typed_date.day_number() == sunday_of(date) }
  require sunday_of(week_before) == sunday_of(date) - 7
  require Week.of(booked, typed, date, settings) returns _
  require Week.of(booked, typed, week_before, settings) returns _

  spec week = Week.of(booked, typed, date, settings)
  spec earlier = Week.of(booked, typed, week_before, settings)

  require earlier.schedules(service) returns _

  claim every schedule in earlier.schedules(service) {
    every duty in schedule.duties {
      every shift in worked_by(week.crews, schedule.person) { is_rested(duty, shift) }
    }
  }

  sunday = sunday_of(date)
  prove crews_for(booked, typed, sunday, settings) returns _
  before = crews_for(booked, typed, sunday - 7, settings)
  now = crews_for(booked, typed, sunday, settings)
  endings = before.duty_endings(settings)
  prove are_rested_between(now.crews, endings + now.next_sunday) by {
    unfold crews_for(booked, typed, sunday, settings) 1
  }

  prove are_rested_between(now.crews, endings)
  prove earlier.crews == before.crews and earlier.next_sunday == before.next_sunday
  prove every schedule in earlier.schedules(service) {
    has_endings(endings, schedule.person, before, settings)
  }

  prove every schedule in earlier.schedules(service) {
    every duty in schedule.duties {
      every shift in worked_by(week.crews, schedule.person) { is_rested(duty, shift) }
    }
  } by {
    prove worked_by(earlier.crews, schedule.person).has(duty.last_shift())
    prove duty.last_shift().service == schedule.person.service
    an_ending_rests_its_person(now.crews, endings, schedule.person, duty)
  }
}

spec fn is_rested(duty: Duty, shift: DatedShift) -> Bool {
  duty.end() + 720 <= shift.start or shift.end + 720 <= duty.last_shift().start
}

proof fn an_ending_rests_its_person(crews: [Crew], endings: [Crew], person: Person, duty: Duty) {
  require are_rested_between(crews, endings) and endings.has(ending_of(duty, person.number))
  require duty.last_shift().service == person.service
  claim every shift in worked_by(crews, person) { is_rested(duty, shift) }
}
