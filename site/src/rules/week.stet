// The roster of one date's week.
import time
import ./day_plans {
  DayPlan, Typed, as_typed, days_of_week, days_per_week, is_in_order, looks_back, planned,
  shifts_from, sunday_of,
}
import ./duties { DatedShift, Duty, duties_in, is_short_enough }
import ./hotel { Day, Service }
import ./roster {
  Crew, Person, Place, Settings, are_rested_between, fill, highest_number, is_lawful, shifts_of,
  worked_by,
}
import ./standby { have_their_standby, misses_the_day_off, with_standby }

part proofs/week

data Filled { crews: List<Crew>, next_sunday: List<Crew> }

// Only the next Sunday's shifts come within 12 hours of this week's duties. They're filled before
// the rest of their own week, so who takes them doesn't depend on it.
fn crews_for(booked: [DayPlan], typed: Typed, sunday: Int, settings: Settings) -> Filled {
  claim every crew in result.crews { is_to_hand(crew, settings) }

  worked = if looks_back(typed, sunday) {
    crews_for(booked, typed, sunday - days_per_week, settings).duty_endings(settings)
  } else {
    []
  }

  next_sunday = fill(shifts_from(booked, sunday + days_per_week, 1), [], settings)
  shifts = shifts_from(as_typed(booked, typed), sunday, days_per_week)
  Filled { crews: fill(shifts, worked + next_sunday, settings), next_sunday }
}

spec fn is_to_hand(crew: Crew, settings: Settings) -> Bool {
  crew.numbers.size <= crew.shift.staff and every j, number in crew.numbers {
    1 <= number <= (settings.to_hand.get(crew.shift.service) else number)
      and every i in 0..j { crew.numbers[i] < number }
  }
}

fn duties_of(person: Person, crews: [Crew], next_sunday: [Crew], settings: Settings) -> List<Duty> {
  claim result.flat_map(duty => duty.shifts) == worked_by(crews, person)
  claim has_lawful_standby(person, result, next_sunday, settings)

  bare = duties_in(shifts_of(crews, person))
  next_week = shifts_of(next_sunday, person)
  with_standby(person.number, bare, next_week, settings.shortest_duty, settings.longest_duty)
}

// Beside the rule, this has the harms. There are 12 hours between the duties, and no standby makes
// one too long, is on the day off, or ends under 12 hours before a shift of the next Sunday.
spec fn has_lawful_standby(
  person: Person,
  own: [Duty],
  next_sunday: [Crew],
  settings: Settings,
) -> Bool {
  next_week = worked_by(next_sunday, person)
  have_their_standby(person.number, own, next_week, settings.shortest_duty, settings.longest_duty)
    and every i in 1..own.size { own[i].start() - own[i - 1].end() >= 720 }
    and every duty in own {
      duty.standby == 0
        or (is_short_enough(duty.shifts[0], duty.end(), settings.longest_duty)
          and misses_the_day_off(person.number, duty.end() - duty.standby, duty.end())
          and every shift in next_week { shift.start - duty.end() >= 720 })
    }
}

// Returns what people rest from: each duty's last shift, drawn out to the end of any standby.
fn Filled.duty_endings(self, settings: Settings) -> List<Crew> {
  claim every person: Person {
    person.number < 1 or has_endings(result, person, self, settings)
  }

  var endings = List<Crew>()
  for done, service in Service.all {
    invariant every person: Person {
      person.number < 1
        or Int(person.service) >= done
        or has_endings(endings, person, self, settings)
    }

    highest = highest_number(@crews, service)
    for number in 1..=highest {
      invariant every person: Person {
        person.number < 1
          or Int(person.service) > done
          or (person.service == service and person.number >= number)
          or has_endings(endings, person, self, settings)
      }

      own = duties_of(Person { service, number }, @crews, @next_sunday, settings)
      endings.append(own.map(duty => ending_of(duty, number)))
    }

    prove Int(service) == done
    prove every number: Int {
      number <= highest or worked_by(@crews, Person { service, number }).is_empty()
    }

    prove every number: Int {
      number <= highest
        or duties_of(Person { service, number }, @crews, @next_sunday, settings).is_empty()
    }
  }

  endings
}

spec fn has_endings(endings: [Crew], person: Person, filled: Filled, settings: Settings) -> Bool {
  every duty in duties_of(person, filled.crews, filled.next_sunday, settings) {
    endings.has(ending_of(duty, person.number))
  }
}

fn ending_of(duty: Duty, number: Int) -> Crew {
  Crew { shift: DatedShift { ..duty.last_shift(), end: duty.end() }, numbers: [number] }
}

// `unlimited` has the crews that there would be with everyone to hand.
pub data Week {
  days: List<Day>,
  crews: List<Crew>,
  unlimited: List<Crew>,
  next_sunday: List<Crew>,
  settings: Settings,
}

// `booked` has the plans of `days_needed` for their bookings.
pub fn Week.of(booked: [DayPlan], typed: Typed, date: time.Date, settings: Settings) -> Week {
  // The week has each shift of its own dates' plans once, in order, and no other.
  spec shifts = result.crews.map(crew => crew.shift)
  claim is_permutation(shifts, planned(as_typed(booked, typed), sunday_of(date), 7))
    and is_in_order(shifts)
  claim is_lawful(result.crews, settings.longest_duty)

  // Standby is worked out by these settings, and against the next Sunday's booked shifts.
  spec next_shifts = result.next_sunday.map(crew => crew.shift)
  claim result.settings == settings
  claim is_permutation(next_shifts, planned(booked, sunday_of(date) + 7, 1))

  // No shift has more people than places, or the same one twice, or one who isn't to hand.
  claim every crew in result.crews { is_to_hand(crew, settings) }

  sunday = sunday_of(date)
  Filled { crews, next_sunday } = crews_for(booked, typed, sunday, settings)
  no_limit = Settings { ..settings, to_hand: Map() }
  Week {
    days: days_of_week(booked, sunday),
    unlimited: if settings == no_limit {
      crews
    } else {
      crews_for(booked, typed, sunday, no_limit).crews
    },
    crews,
    next_sunday,
    settings,
  }
}

pub data Schedule { person: Person, duties: List<Duty> }

pub fn Schedule.minutes(self) -> Int { @duties.sum(duty => duty.minutes()) }

// Returns the schedule of each of the service's people who has a duty, from the lowest number up.
pub fn Week.schedules(self, service: Service) -> List<Schedule> {
  claim every schedule in result {
    schedule.person.service == service
      and schedule.duties.size > 0
      and schedule.duties.flat_map(duty => duty.shifts) == worked_by(@crews, schedule.person)
  }

  claim every schedule in result {
    has_lawful_standby(schedule.person, schedule.duties, @next_sunday, @settings)
  }

  claim every schedule in result {
    schedule.person.number >= 1
      and identical(schedule.duties, duties_of(schedule.person, @crews, @next_sunday, @settings))
  }

  claim every i in 1..result.size { result[i - 1].person.number < result[i].person.number }
  claim every crew in @crews {
    every number in crew.numbers {
      if crew.shift.service == service and number > 0 {
        result.any(it => it.person.number == number)
      }
    }
  }

  var schedules = List<Schedule>()
  for number in 1..=highest_number(@crews, service) {
    invariant every done in 1..number {
      worked_by(@crews, Person { service, number: done }).is_empty()
        or schedules.any(it => it.person.number == done)
    }

    person = Person { service, number }
    own = duties_of(person, @crews, @next_sunday, @settings)
    if not own.is_empty() { schedules.push(Schedule { person, duties: own }) }
  }

  prove every crew in @crews {
    every number in crew.numbers {
      crew.shift.service != service or not worked_by(@crews, Person { service, number }).is_empty()
    }
  }

  schedules
}

pub fn Week.people_needed(self, service: Service) -> Int { highest_number(@unlimited, service) }

pub fn Week.minutes_on_duty(self, service: Service) -> Int {
  @schedules(service).sum(schedule => schedule.minutes())
}

pub fn Week.duties_under_shortest(self, service: Service) -> Int {
  @schedules(service)
    .sum(schedule => schedule.duties.count(it => it.under_by(@settings.shortest_duty) > 0))
}

pub fn Week.unfilled(self, service: Service) -> Int {
  @crews.filter(crew => crew.shift.service == service).sum(crew => crew.unfilled())
}

pub fn Week.short(self) -> List<Crew> { @crews.filter(crew => crew.unfilled() > 0) }

// Returns every place, by start, then service, then number, with the unfilled ones last.
pub fn Week.places(self) -> List<Place> {
  claim is_permutation(result, @crews.flat_map(crew => crew.places()))
  claim result.size == @crews.sum(crew => crew.shift.staff)

  @crews
    .flat_map(crew => crew.places())
    .sorted_by(it => (it.shift.start, Int(it.shift.service), it.number is none, it.number else 0))
}
