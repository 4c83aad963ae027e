// A slow roster, straight from the owner's words, to check the real one against. It fills a place
// at a time, and works back from the last week with the whole of each next week's roster in hand.
import time
import ./duties { DatedShift }
import ./hotel { Service }
import ./roster { Settings }

pub data Given { shift: DatedShift, number: Int? }

// Each of `weeks` has that week's shifts, in any order.
pub fn rosters(weeks: [List<DatedShift>], settings: Settings) -> List<List<Given>> {
  var filled = List<List<Given>>(), next = List<Given>()
  for shifts in reverse weeks {
    next = Service.all.flat_map(
      service => roster(shifts.filter(it => it.service == service), [], next, settings)
    )
    filled.insert(0, next)
  }

  filled
}

// A week's shifts by its bookings, and with any guests that are typed for its dates.
pub data Wanted { booked: List<DatedShift>, typed: List<DatedShift>, has_typed_sunday: Bool }

pub data Shown { given: List<Given>, stays: List<Stay> }

// A week knows only the bookings of the next. A Sunday with typed guests knows the week before, as
// it's shown.
pub fn with_typed_guests(weeks: [Wanted], settings: Settings) -> List<Shown> {
  by_bookings = rosters(weeks.map(it => it.booked), settings)
  var shown = List<Shown>()
  for i, week in weeks {
    before = if week.has_typed_sunday and i > 0 { shown[i - 1].stays } else { [] }
    next = by_bookings.get(i + 1) else []
    given = Service.all.flat_map(
      service => roster(week.typed.filter(it => it.service == service), before, next, settings)
    )
    shown.push(Shown { given, stays: stays(given, next, settings) })
  }

  shown
}

fn roster(shifts: [DatedShift], before: [Stay], next: [Given], settings: Settings) -> List<Given> {
  var given = List<Given>()
  for shift in shifts.sorted_by(it => (it.start, it.end)) {
    resting = before.filter(it => it.service == shift.service and shift.start - it.end < 720)
    for _ in 0..shift.staff {
      // Two more than twice those who have places must include someone with none, who isn't off.
      enough = 2 * (given.size + resting.size + next.size) + 2
      var taker: Int? = none
      for number in 1..=(settings.to_hand.get(shift.service) else enough) {
        if resting.any(it => it.number == number) { continue }
        if can_take(shift, number, given, next, settings.longest_duty) {
          taker = number
          break
        }
      }

      given.push(Given { shift, number: taker })
    }
  }

  given
}

fn can_take(shift: DatedShift, number: Int, given: [Given], next: [Given], longest: Int) -> Bool {
  if shift.date.weekday() % 7 == (number - 1) % 7 { return false }
  own = given.filter(it => it.number == number).map(it => it.shift)
  if own.any(it => it.start < shift.end and shift.start < it.end) { return false }

  // Go back to the first shift of the duty that this would be in.
  var first = shift, before = own.size
  while before > 0 and first.start - own[before - 1].end < 720 {
    before -= 1
    first = own[before]
  }

  hours = if first.islamic.month == :ramadan { longest - 2 } else { longest }
  if shift.end - first.start > 60 * hours { return false }
  for i in 0..before {
    begins_a_duty = i == 0 or own[i].start - own[i - 1].end >= 720
    if begins_a_duty and own[i].date == first.date { return false }
  }

  if shift.date.weekday() != 6 { return true }
  theirs = next.filter(it => it.number == number and it.shift.service == shift.service)
  first_start = theirs.map(it => it.shift.start).min() else return true
  first_start - shift.end >= 720
}

pub data Stay { service: Service, number: Int, start: Int, end: Int }

// Returns when each duty of a week starts and ends, by service and then by number. A person stays
// on a minute at a time, while the duty is too short and no other rule is broken.
pub fn stays(week: [Given], next: [Given], settings: Settings) -> List<Stay> {
  var all = List<Stay>()
  for service in Service.all {
    for number in 1..=(week.filter_map(it => it.number).max() else 0) {
      own = shifts_given(week, service, number)
      starts = (own + shifts_given(next, service, number)).map(it => it.start)
      for first in own {
        if own.any(it => 0 <= first.start - it.end < 720) { continue }
        var end = first.end
        for shift in own {
          if 0 <= shift.start - end < 720 { end = shift.end }
        }

        hours = settings.longest_duty - if first.islamic.month == :ramadan { 2 } else { 0 }
        while end - first.start < 60 * settings.shortest_duty
            and end - first.start < 60 * hours
            and not starts.has(end + 720)
            and not is_off(number, end) {
          end += 1
        }

        all.push(Stay { service, number, start: first.start, end })
      }
    }
  }

  all
}

pub fn are_rested(week: [Stay], next: [Stay]) -> Bool {
  week.all(
    last => next.all(
      first => (first.service, first.number) != (last.service, last.number)
        or first.start - last.end >= 720
    )
  )
}

fn is_off(number: Int, minute: Int) -> Bool {
  moment = Moment.checked_from_ms(60_000 * minute) else panic("it's in the almanac")
  time.date(moment).weekday() % 7 == (number - 1) % 7
}

fn shifts_given(given: [Given], service: Service, number: Int) -> List<DatedShift> {
  given.filter(it => it.shift.service == service and it.number == number).map(it => it.shift)
}
