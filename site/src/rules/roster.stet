// Giving each place in some shifts to a person.
import json { Json }
import ./duties {
  DatedShift, LongestDuty, ShortestDuty, fit_one_duty, keeps_the_rules, may_work, rest_minutes,
}
import ./hotel { Service }

part proofs/roster

pub type ToHand = Int where 0 <= it <= 99

// `to_hand` has the highest number that may be rostered, for each service that has a limit.
pub data Settings {
  to_hand: Map<Service, ToHand> = Map(),
  longest_duty: LongestDuty = 8,
  shortest_duty: ShortestDuty = 0,
}

pub Settings is Json

pub data Person { service: Service, number: Int }

fn Settings.has_to_hand(self, person: Person) -> Bool {
  highest = @to_hand.get(person.service) else return true
  person.number <= highest
}

// The numbers of those who take a shift, from the lowest up. Its other places are unfilled.
pub data Crew { shift: DatedShift, numbers: List<Int> }

pub fn Crew.unfilled(self) -> Int { @shift.staff - @numbers.size }

// An unfilled place has no number.
pub data Place { shift: DatedShift, number: Int? }

pub fn Crew.places(self) -> List<Place> {
  claim result.size == @shift.staff
  claim every i, place in result {
    place.shift == @shift
      and place.number == if i < @numbers.size { some(@numbers[i]) } else { none }
  }

  List.filled_by(@shift.staff, i => Place { shift: @shift, number: @numbers.get(i) })
}

// A week's crews. Its duties' standby also depends on who works the next Sunday, and on the
// settings.
pub data Roster { crews: List<Crew>, next_sunday: List<Crew>, settings: Settings }

pub fn Roster.short_of_staff(self) -> List<Crew> { @crews.filter(crew => crew.unfilled() > 0) }

// Returns every place, by start, then service, then number, with the unfilled ones last.
pub fn Roster.places(self) -> List<Place> {
  claim is_permutation(result, @crews.flat_map(crew => crew.places()))
  claim result.size == @crews.sum(crew => crew.shift.staff)

  @crews
    .flat_map(crew => crew.places())
    .sorted_by(it => (it.shift.start, Int(it.shift.service), it.number is none, it.number else 0))
}

// A time when someone works in another week. They need their rest on either side of it.
pub data Stint { person: Person, start: Int, end: Int }

pub fn stints_in(crews: [Crew]) -> List<Stint> {
  claim every crew in crews {
    every number in crew.numbers {
      person = Person { service: crew.shift.service, number }
      result.has(Stint { person, start: crew.shift.start, end: crew.shift.end })
    }
  }

  crews.flat_map(crew => crew.stints())
}

fn Crew.stints(self) -> List<Stint> {
  (service, start, end) = (@shift.service, @shift.start, @shift.end)
  @numbers.map(number => Stint { person: Person { service, number }, start, end })
}

pub fn shifts_of(crews: [Crew], person: Person) -> List<DatedShift> {
  claim result == worked_by(crews, person)

  crews
    .filter(it => it.shift.service == person.service and it.numbers.has(person.number))
    .map(it => it.shift)
}

pub spec fn worked_by(crews: [Crew], person: Person) -> [DatedShift] {
  crews
    .filter(it => it.shift.service == person.service and it.numbers.has(person.number))
    .map(it => it.shift)
}

pub fn highest_number(crews: [Crew], service: Service) -> Int {
  claim is_highest(result, crews, service)

  var highest = 0
  for crew in crews {
    if crew.shift.service != service { continue }
    for number in crew.numbers { highest = max(highest, number) }
  }

  highest
}

// Nobody of the service has a higher number, and somebody has this one, unless it's 0.
pub spec fn is_highest(highest: Int, crews: [Crew], service: Service) -> Bool {
  every crew in crews {
    crew.shift.service != service or every number in crew.numbers { number <= highest }
  }
    and highest >= 0
    and (highest == 0
      or any crew in crews { crew.shift.service == service and crew.numbers.has(highest) })
}

// Fills the shifts in the order given, keeping 12 hours from the stints of the weeks `beside` them.
pub fn fill(shifts: [DatedShift], beside: [Stint], settings: Settings) -> List<Crew> {
  claim result.map(crew => crew.shift) == shifts
  claim is_filled(result, beside, settings)

  // However few are to hand, nobody's week breaks a rule, or cuts into their rest from another.
  claim is_lawful(result, settings.longest_duty)
  claim are_rested_from(result, beside)
  claim is_never_in_two_places(result)

  var crews = List<Crew>()
  for done, shift in shifts {
    // A crew never changes once it's chosen, so the claims hold for the shifts so far.
    invariant crews.map(crew => crew.shift) == shifts[..done]

    // Each crew has the lowest numbers, given those before it.
    invariant is_filled(crews, beside, settings)

    // Nobody was chosen who'd break a rule of their own week, or their rest from another.
    invariant is_lawful(crews, settings.longest_duty)
      and are_rested_from(crews, beside)
      and is_never_in_two_places(crews)

    crew = Crew { shift, numbers: numbers_for(shift, crews, resting_at(shift, beside), settings) }
    proof one_more_crew(crews, crew, settings.longest_duty)
    crews.push(crew)
  }

  crews
}

pub spec fn is_lawful(crews: [Crew], longest: Int) -> Bool {
  every person: Person {
    keeps_the_rules(person.number, worked_by(crews, person), longest)
  }
}

spec fn is_never_in_two_places(crews: [Crew]) -> Bool {
  every j, later in crews {
    every earlier in crews[..j] { are_clear(earlier, later) }
  }
}

spec fn are_clear(earlier: Crew, later: Crew) -> Bool {
  earlier.shift.service != later.shift.service
    or earlier.shift.end <= later.shift.start
    or every number in later.numbers { not earlier.numbers.has(number) }
}

pub spec fn are_rested_from(crews: [Crew], stints: [Stint]) -> Bool {
  every crew in crews {
    every number in crew.numbers { not is_resting(number, crew.shift, stints) }
  }
}

spec fn is_resting(number: Int, shift: DatedShift, beside: [Stint]) -> Bool {
  any stint in beside {
    stint.person == Person { service: shift.service, number } and not is_far_from(shift, stint)
  }
}

spec fn resting_in(shift: DatedShift, beside: [Stint]) -> [Int] {
  beside
    .filter(it => it.person.service == shift.service and not is_far_from(shift, it))
    .map(it => it.person.number)
}

spec fn is_far_from(shift: DatedShift, stint: Stint) -> Bool {
  shift.end + 720 <= stint.start or stint.end + 720 <= shift.start
}

pub spec fn is_filled(crews: [Crew], beside: [Stint], settings: Settings) -> Bool {
  every i, crew in crews {
    has_the_lowest(crew.numbers, crew.shift, crews[..i], resting_in(crew.shift, beside), settings)
  }
}

// Each has one place and can take it. Anyone else who could is only left out of a full shift, for
// lower numbers.
spec fn has_the_lowest(
  numbers: [Int],
  shift: DatedShift,
  earlier: [Crew],
  resting: [Int],
  settings: Settings,
) -> Bool {
  numbers.size <= shift.staff
    and every j in 0..numbers.size {
      every i in 0..j { numbers[i] < numbers[j] }
    }
    and every number in numbers { can_take(number, shift, earlier, resting, settings) }
    and every other: Int {
      if can_take(other, shift, earlier, resting, settings) and not numbers.has(other) {
        numbers.size == shift.staff and every number in numbers { number < other }
      }
    }
}

spec fn can_take(
  number: Int,
  shift: DatedShift,
  earlier: [Crew],
  resting: [Int],
  settings: Settings,
) -> Bool {
  own = worked_by(earlier, Person { service: shift.service, number })
  1 <= number <= (settings.to_hand.get(shift.service) else number)
    and not resting.has(number)
    and keeps_the_rules(number, own + [shift], settings.longest_duty)
}

fn resting_at(shift: DatedShift, beside: [Stint]) -> List<Int> {
  claim result == resting_in(shift, beside)
  claim every number: Int { result.has(number) == is_resting(number, shift, beside) }

  var resting = List<Int>()
  for stint in beside {
    is_near = stint.start - shift.end < rest_minutes and shift.start - stint.end < rest_minutes
    if stint.person.service == shift.service and is_near { resting.push(stint.person.number) }
  }

  resting
}

fn numbers_for(
  shift: DatedShift,
  earlier: [Crew],
  resting: [Int],
  settings: Settings,
) -> List<Int> {
  claim has_the_lowest(result, shift, earlier, resting, settings)

  // If the shift is too long to be a duty by itself, it's no use going on to people who have none.
  // It may still end a duty that began the day before Ramadan.
  suits_a_newcomer = fit_one_duty(shift, shift, settings.longest_duty)
  highest = highest_number(earlier, shift.service)
  var numbers = List<Int>(), number = 1
  while numbers.size < shift.staff and (suits_a_newcomer or number <= highest) {
    invariant every j in 0..numbers.size {
      every i in 0..j { numbers[i] < numbers[j] }
    }

    invariant every taken in numbers {
      taken < number and can_take(taken, shift, earlier, resting, settings)
    }

    invariant every passed in 1..number {
      numbers.has(passed) or not can_take(passed, shift, earlier, resting, settings)
    }

    person = Person { service: shift.service, number }
    if not settings.has_to_hand(person) { break }
    if not resting.has(number)
        and may_work(number, shifts_of(earlier, person) + [shift], settings.longest_duty) {
      numbers.push(number)
    }

    number += 1
  }

  numbers
}
