// What one service's week comes to.
import ./hotel { Service }
import ./roster { highest_number }
import ./schedules { schedules_in }
import ./week { Week }

pub data Totals {
  people_needed: Int,
  minutes_on_duty: Int,
  unfilled_places: Int,
  duties_under_shortest: Int,
}

pub fn Totals.of(week: Week, service: Service) -> Totals {
  everyone = schedules_in(week.roster, service)
  shortest = week.roster.settings.shortest_duty
  Totals {
    people_needed: highest_number(week.unlimited, service),
    minutes_on_duty: everyone.sum(schedule => schedule.minutes()),
    unfilled_places: week.roster.crews
      .filter(crew => crew.shift.service == service)
      .sum(crew => crew.unfilled()),
    duties_under_shortest: everyone.sum(
      schedule => schedule.duties.count(duty => duty.under_by(shortest) > 0)
    ),
  }
}
