// Giving each place in some shifts to a person.
import json { Json }
import ./duties { DatedShift, Duty, LongestDuty, may_work, rest_minutes }
import ./hotel { Service }

pub type ToHand = Int where 0 <= it <= 99

// `to_hand` has the highest number that may be rostered, for each service that has a limit.
pub data Settings { to_hand: Map<Service, ToHand> = Map(), longest_duty: LongestDuty = 8 }

pub Settings is Json

pub data Person { service: Service, number: Int }

fn Settings.has_to_hand(self, person: Person) -> Bool {
  highest = @to_hand.get(person.service) else return true
  person.number <= highest
}

// The numbers of those who take a shift, from the lowest up. Its other places are unfilled.
pub data Crew { shift: DatedShift, numbers: List<Int> }

pub fn Crew.unfilled(self) -> Int { @shift.staff - @numbers.size }

// An unfilled place has no number.
pub data Place { shift: DatedShift, number: Int? }

pub fn Crew.places(self) -> List<Place> {
  List.filled_by(@shift.staff, i => Place { shift: @shift, number: @numbers.get(i) })
}

pub fn shifts_of(crews: [Crew], person: Person) -> List<DatedShift> {
  crews
    .filter(it => it.shift.service == person.service and it.numbers.has(person.number))
    .map(it => it.shift)
}

pub fn highest_number(crews: [Crew], service: Service) -> Int {
  var highest = 0
  for crew in crews {
    if crew.shift.service != service { continue }
    for number in crew.numbers { highest = max(highest, number) }
  }

  highest
}

// Fills the shifts in the order given. `beside` has crews of other weeks, whose people need their
// rest on either side of them.
pub fn fill(shifts: [DatedShift], beside: [Crew], settings: Settings) -> List<Crew> {
  var crews = List<Crew>()
  for shift in shifts {
    numbers = numbers_for(shift, crews, resting_at(shift, beside), settings)
    crews.push(Crew { shift, numbers })
  }

  crews
}

fn resting_at(shift: DatedShift, beside: [Crew]) -> List<Int> {
  var resting = List<Int>()
  for crew in beside {
    is_near =
      crew.shift.start - shift.end < rest_minutes and shift.start - crew.shift.end < rest_minutes
    if crew.shift.service == shift.service and is_near { resting.extend(crew.numbers) }
  }

  resting
}

fn numbers_for(
  shift: DatedShift,
  earlier: [Crew],
  resting: [Int],
  settings: Settings,
) -> List<Int> {
  // If the shift is too long to be a duty by itself, it's no use going on to people who have none.
  // It may still end a duty that began the day before Ramadan.
  suits_a_newcomer = Duty { shifts: [shift] }.is_within(settings.longest_duty)
  highest = highest_number(earlier, shift.service)
  var numbers = List<Int>(), number = 1
  while numbers.size < shift.staff and (suits_a_newcomer or number <= highest) {
    person = Person { service: shift.service, number }
    if not settings.has_to_hand(person) { break }
    if not resting.has(number)
        and may_work(number, shifts_of(earlier, person) + [shift], settings.longest_duty) {
      numbers.push(number)
    }

    number += 1
  }

  numbers
}
