import ../invented/logbook
import ./by_the_book { Given, Stay, Wanted }
import ./day_plans { days_needed }
import ./examples { at, booked_plan, civil, march_day, shift_on, typed_plan }
import ./spans { Span }
import ./staffing { Shift }
import ./totals { Totals }

// Most drawn shifts are around a weekend, and some reach across a midnight.
const drawn_days = [0, 1, 2, 5, 6, 6, 7, 7, 8, 13, 13, 14]

type DrawnDay = Int where 0 <= it < drawn_days.size
type HalfHour = Int where -2 <= it < 48
type Few = Int where 1 <= it <= 5

data Drawn { day: DrawnDay, start: HalfHour, half_hours: Few, staff: Few, is_dining: Bool }

fn Drawn.shift(self) -> Shift {
  service: Service = if @is_dining { :dining } else { :elevator }
  shift(30 * @start, 30 * (@start + @half_hours), @staff, service)
}

fn shift(start: Int, end: Int, staff: Int, service: Service = :elevator) -> Shift {
  peak = Span { anchor: :midnight, from: start, to: end }
  Shift { service, peak, start, end, expected: 1, busiest: 1, staff }
}

fn plans_of(drawn: [Drawn]) -> List<DayPlan> {
  List.filled_by(15, days_on => {
    own = drawn.filter(it => drawn_days[it.day] == days_on)
    booked_plan(days_on, own.map(it => it.shift()))
  })
}

fn typed_for(days_on: Int, shifts: List<Shift>) -> Typed {
  Map.of([days_on], it => (march_day(it).date, typed_plan(it, shifts)))
}

fn dated_by_hand(plans: [DayPlan], first: Int) -> List<DatedShift> {
  var shifts = List<DatedShift>()
  for days_on in first..min(first + 7, plans.size) {
    for it in plans[days_on].shifts {
      shifts.push(shift_on(days_on, it.start, it.end, it.staff, it.service))
    }
  }

  shifts
}

fn given_in(week: Week) -> List<Given> {
  var given = List<Given>()
  for service in Service.all {
    for crew in week.roster.crews.filter(it => it.shift.service == service) {
      for place in 0..crew.shift.staff {
        given.push(Given { shift: crew.shift, number: crew.numbers.get(place) })
      }
    }
  }

  given
}

fn stays_in(week: Week) -> List<Stay> {
  var stays = List<Stay>()
  for service in Service.all {
    for schedule in schedules_in(week.roster, service) {
      for duty in schedule.duties {
        stays.push(Stay {
          service,
          number: schedule.person.number,
          start: duty.start(),
          end: duty.end(),
        })
      }
    }
  }

  stays
}

fn is_rested_between(week: Week, next: Week) -> Bool {
  stays_in(week).all(
    last => next.roster.crews.all(
      first => first.shift.start - last.end >= 720
        or first.shift.service != last.service
        or not first.numbers.has(last.number)
    )
  )
}

// `shifts` has those of each of the three weeks.
fn expect_by_the_book(weeks: [Week], shifts: [List<DatedShift>], settings: Settings) {
  book = by_the_book.rosters(shifts, settings)
  expect weeks.map(given_in) == book
  for i, week in weeks {
    expect stays_in(week) == by_the_book.stays(book[i], book.get(i + 1) else [], settings)
  }

  expect is_rested_between(weeks[0], weeks[1]) and is_rested_between(weeks[1], weeks[2])
}

test "three weeks in a row are filled by the book, with rest between them" (
  drawn: List<Drawn>,
  longest_duty: duties.LongestDuty,
  shortest_duty: duties.ShortestDuty,
  marshals: Few?,
) {
  plans = plans_of(drawn)
  var settings = Settings { longest_duty, shortest_duty }
  if marshals is some(count) { settings.to_hand[:elevator] = count }
  shifts = [0, 7, 14].map(first => dated_by_hand(plans, first))
  weeks = [3, 13, 14].map(chosen => Week.of(plans, Map(), plans[chosen].day.date, settings))
  expect_by_the_book(weeks, shifts, settings)

  unlimited = by_the_book.rosters(shifts, Settings { longest_duty })[0]
  used = unlimited.filter(it => it.shift.service == :elevator).filter_map(it => it.number)
  expect Totals.of(weeks[0], :elevator).people_needed == (used.max() else 0)
}

test "the hotel's own weeks, out of Ramadan into Shawwal, are filled by the book" {
  set_time_limit(120s)
  history = logbook.recorded_days()
  plans = logbook.booked_days()
    .filter(day => civil("2027-02-28") <= day.date <= civil("2027-03-14"))
    .map(day => {
      guests = day.guest_count()
      DayPlan { day, guests, shifts: staffing.plan(history, day, u16(guests)).shifts }
    })

  shifts = plans.chunks(7).map(week => week.flat_map(plan => plan.dated_shifts()))
  for (longest_duty, shortest_duty) in [(4, 4), (8, 0), (8, 4), (12, 3)] {
    var settings = Settings { longest_duty, shortest_duty }
    settings.to_hand[:dining] = 25
    weeks = [0, 7, 14].map(sunday => Week.of(plans, Map(), plans[sunday].day.date, settings))
    expect_by_the_book(weeks, shifts, settings)
  }
}

test "other guests on a Sunday cut nobody's rest, and change the rule only where they would" (
  drawn: List<Drawn>,
  instead: List<Drawn>,
  longest_duty: duties.LongestDuty,
  shortest_duty: duties.ShortestDuty,
) {
  (booked, settings) = (plans_of(drawn), Settings { longest_duty, shortest_duty })
  (sunday, shifts) = (march_day(7).date, instead.map(it => it.shift()))
  typed = typed_for(7, shifts)
  [before, week, after] = [0, 7, 14].map(i => Week.of(booked, typed, march_day(i).date, settings))
    else panic("there are three")
  expect is_rested_between(before, week) and is_rested_between(week, after)

  var rebooked = copy booked
  rebooked[7].shifts = shifts
  as_if_rested = Week.of(rebooked, Map(), sunday, settings)
  expect (week == as_if_rested) == is_rested_between(before, as_if_rested)

  // Standby changes who takes a place only if they'd still be resting from it.
  no_standby = Week.of(booked, typed, sunday, Settings { longest_duty })
  expect (week.roster.crews == no_standby.roster.crews) == is_rested_between(before, no_standby)
}

test "with guests typed for any dates, each week is by the book, from any of its dates" (
  drawn: List<Drawn>,
  instead: List<Drawn>,
  has_nobody: List<DrawnDay>,
  longest_duty: duties.LongestDuty,
  shortest_duty: duties.ShortestDuty,
  marshals: Few?,
) {
  set_time_limit(120s)
  (booked, others) = (plans_of(drawn), plans_of(instead))
  var settings = Settings { longest_duty, shortest_duty }, plans = copy booked, typed: Typed = Map()
  if marshals is some(count) { settings.to_hand[:elevator] = count }
  for i in (instead.map(it => it.day) + has_nobody).map(it => drawn_days[it]) {
    plans[i] = others[i]
    typed[march_day(i).date] = typed_plan(i, others[i].shifts)
  }

  wanted = [0, 7, 14].map(first => Wanted {
    booked: dated_by_hand(booked, first),
    typed: dated_by_hand(plans, first),
    has_typed_sunday: typed.has(march_day(first).date),
  })

  book = by_the_book.with_typed_guests(wanted, settings)
  unlimited = by_the_book.with_typed_guests(wanted, Settings { longest_duty, shortest_duty })

  // As on the page, a week is given only the plans that it asks for.
  weeks = booked.map(chosen => {
    needed = days_needed(booked.map(it => it.day), typed, chosen.day.date)
    Week.of(booked.filter(it => needed.has(it.day)), typed, chosen.day.date, settings)
  })

  for i, week in weeks {
    expect given_in(week) == book[i / 7].given and stays_in(week) == book[i / 7].stays
    used = unlimited[i / 7].stays.filter(it => it.service == :elevator).map(it => it.number)
    expect Totals.of(week, :elevator).people_needed == (used.max() else 0)
  }

  expect is_rested_between(weeks[0], weeks[7]) and is_rested_between(weeks[7], weeks[14])
}

test "other guests on a Sunday pass over someone who is still resting from Saturday's standby" {
  booked = [
    booked_plan(6, [shift(at(13, 0), at(14, 0), 2)]),
    booked_plan(7, [shift(at(4, 0), at(5, 0), 0)]),
  ]
  busier = typed_for(7, [shift(at(4, 0), at(5, 0), 1)])

  // Number 2 stays until 16:00, or until 17:00.
  for (shortest_duty, number) in [(3, 2), (4, 3)] {
    var settings = Settings { shortest_duty }
    settings.to_hand[:elevator] = 9
    week = Week.of(booked, busier, march_day(7).date, settings)
    expect week.roster.crews[0].numbers == [number]
      and Totals.of(week, :elevator).people_needed == number
  }
}

test "a typed plan stands in for its date's, and hours run from a duty's start to its end" {
  booked = List.filled_by(8, i => booked_plan(i, [shift(540, 600, 1)]))
  shifts: List<Shift> = [shift(at(9, 0), at(10, 0), 3), shift(at(13, 0), at(13, 30), 1)]
  var settings = Settings {}
  settings.to_hand[:elevator] = 3
  week = Week.of(booked, typed_for(2, shifts), march_day(5).date, settings)
  expect week.days.size == 7 and week.days[0].date == civil("2027-03-07")
  expect schedules_in(week.roster, :elevator).map(it => (it.person.number, it.minutes()))
    == [(1, 5 * 60 + 270), (2, 120)]
  expect Totals.of(week, :elevator).people_needed == 4
    and Totals.of(week, :elevator).unfilled_places == 1
  expect Totals.of(week, :elevator).minutes_on_duty == 690
    and Totals.of(week, :dining).minutes_on_duty == 0
}

test "shifts that start together have their places listed by service, and then by number" {
  shifts: List<Shift> = [shift(540, 570, 1, :dining), shift(540, 660, 2), shift(540, 600, 2)]
  tuesday = booked_plan(2, shifts)
  var settings = Settings {}
  settings.to_hand[:elevator] = 4
  week = Week.of([tuesday], Map(), tuesday.day.date, settings)
  expect week.roster.places().map(it => (it.shift.end - it.shift.start, it.number else 0))
    == [(60, 1), (60, 2), (120, 4), (120, 0), (30, 1)]
  expect week.roster.short_of_staff().map(it => (it.shift.end - it.shift.start, it.unfilled()))
    == [(120, 1)]
}
