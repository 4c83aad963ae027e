import ./calendar { IslamicDate }
import ./examples { at, monday, next_sunday, saturday, shift_on, tuesday }

fn numbers(crews: [Crew]) -> List<List<Int>> { crews.map(it => it.numbers) }

fn marshals(to_hand: ToHand) -> Settings {
  var settings = Settings {}
  settings.to_hand[:elevator] = to_hand
  settings
}

test "each place goes to the lowest number to hand who can take it" {
  shifts = [
    shift_on(tuesday, at(9, 0), at(10, 0), staff: 3),
    shift_on(tuesday, at(9, 0), at(10, 0), staff: 2, service: :dining),
    shift_on(tuesday, at(9, 30), at(11, 0), staff: 2),
    shift_on(tuesday, at(10, 0), at(11, 0), staff: 1),
  ]
  expect numbers(fill(shifts, [], Settings {})) == [[1, 2, 4], [1, 2], [5, 6], [1]]
  expect numbers(fill(shifts, [], marshals(5))) == [[1, 2, 4], [1, 2], [5], [1]]
  expect fill(shifts, [], marshals(0)).map(it => it.unfilled()) == [3, 0, 2, 1]
}

test "with no limit, the numbers go on past 99" {
  crews = fill([shift_on(tuesday, 0, 60, staff: 120)], [], Settings {})
  expect crews[0].unfilled() == 0 and highest_number(crews, :elevator) == 140
}

test "a shift that's longer than any duty is unfilled, even with no limit" {
  crews = fill([shift_on(monday, 0, 121, staff: 2)], [], Settings { longest_duty: 4 })
  expect numbers(crews) == [[]] and crews[0].unfilled() == 2
}

test "such a shift can still end a duty that began before Ramadan" {
  eve = DatedShift {
    ..shift_on(-1, at(23, 0), at(23, 30)),
    islamic: IslamicDate { year: 1448, month: :shaban, day: 29 },
  }

  first_fast = shift_on(0, 0, at(3, 0), staff: 2)
  crews = fill([DatedShift { ..eve, staff: 2 }, first_fast], [], Settings { longest_duty: 4 })
  expect numbers(crews) == [[1, 2], [2]]
}

test "nobody takes a shift that ends under 12 hours before their own in the next week" {
  beside = stints_in([
    Crew { shift: shift_on(next_sunday, at(6, 0), at(7, 0)), numbers: [2] },
    Crew { shift: shift_on(next_sunday, at(6, 0), at(7, 0), service: :dining), numbers: [3] },
  ])
  until = [at(18, 0), at(18, 1)].map(end => shift_on(saturday, at(17, 0), end, staff: 2))
  expect numbers(fill(until[..1], beside, Settings {})) == [[1, 2]]
  expect numbers(fill(until[1..], beside, Settings {})) == [[1, 3]]
}
