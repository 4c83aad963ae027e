// Each person's duties in a week's roster, with their standby.
import ./duties { Duty, duties_in, is_within_longest }
import ./hotel { Service }
import ./roster { Person, Roster, Stint, highest_number, shifts_of, worked_by }
import ./standby { have_their_standby, misses_the_day_off, with_standby }

pub data Schedule { person: Person, duties: List<Duty> }

pub fn Schedule.minutes(self) -> Int { @duties.sum(duty => duty.minutes()) }

// Returns the schedule of each of the service's people who has a duty, from the lowest number up.
pub fn schedules_in(roster: Roster, service: Service) -> List<Schedule> {
  claim every schedule in result {
    schedule.person.service == service
      and schedule.duties.size > 0
      and schedule.duties.flat_map(duty => duty.shifts) == worked_by(roster.crews, schedule.person)
  }

  claim every schedule in result { has_lawful_standby(schedule.person, schedule.duties, roster) }
  claim every schedule in result {
    schedule.person.number >= 1 and identical(schedule.duties, duties_of(schedule.person, roster))
  }

  claim every i in 1..result.size { result[i - 1].person.number < result[i].person.number }
  claim every crew in roster.crews {
    every number in crew.numbers {
      if crew.shift.service == service and number > 0 {
        result.any(it => it.person.number == number)
      }
    }
  }

  var schedules = List<Schedule>()
  for number in 1..=highest_number(roster.crews, service) {
    invariant every done in 1..number {
      worked_by(roster.crews, Person { service, number: done }).is_empty()
        or schedules.any(it => it.person.number == done)
    }

    person = Person { service, number }
    own = duties_of(person, roster)
    if not own.is_empty() { schedules.push(Schedule { person, duties: own }) }
  }

  prove every crew in roster.crews {
    every number in crew.numbers {
      crew.shift.service != service
        or not worked_by(roster.crews, Person { service, number }).is_empty()
    }
  }

  schedules
}

fn duties_of(person: Person, roster: Roster) -> List<Duty> {
  claim result.flat_map(duty => duty.shifts) == worked_by(roster.crews, person)
  claim has_lawful_standby(person, result, roster)

  settings = roster.settings
  bare = duties_in(shifts_of(roster.crews, person))
  next_week = shifts_of(roster.next_sunday, person)
  with_standby(person.number, bare, next_week, settings.shortest_duty, settings.longest_duty)
}

// Beside the rule, this has the harms. There are 12 hours between the duties, and no standby makes
// one too long, is on the day off, or ends under 12 hours before a shift of the next Sunday.
spec fn has_lawful_standby(person: Person, own: [Duty], roster: Roster) -> Bool {
  settings = roster.settings
  next_week = worked_by(roster.next_sunday, person)
  have_their_standby(person.number, own, next_week, settings.shortest_duty, settings.longest_duty)
    and every i in 1..own.size { own[i].start() - own[i - 1].end() >= 720 }
    and every duty in own {
      duty.standby == 0
        or (is_within_longest(duty.shifts[0], duty.end(), settings.longest_duty)
          and misses_the_day_off(person.number, duty.end() - duty.standby, duty.end())
          and every shift in next_week { shift.start - duty.end() >= 720 })
    }
}

// Returns everyone's duties, standby included, for the next week to rest them from.
pub fn stints_on_duty(roster: Roster) -> List<Stint> {
  claim every service: Service {
    every schedule in schedules_in(roster, service) {
      every stint in schedule.stints() { result.has(stint) }
    }
  }

  everyone = Service.all.flat_map(service => schedules_in(roster, service))
  prove every service: Service { Service.all[Int(service)] == service }
  prove every service: Service {
    every schedule in schedules_in(roster, service) { everyone.has(schedule) }
  }

  everyone.flat_map(schedule => schedule.stints())
}

pub fn Schedule.stints(self) -> List<Stint> {
  claim every duty in @duties {
    result.has(Stint { person: @person, start: duty.start(), end: duty.end() })
  }

  @duties.map(duty => Stint { person: @person, start: duty.start(), end: duty.end() })
}
