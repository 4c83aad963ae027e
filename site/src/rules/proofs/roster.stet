// Lemmas about filling shifts one after another.
part of roster

proof fn one_more_crew(crews: [Crew], crew: Crew, longest: Int) {
  require is_lawful(crews, longest)
  require every number in crew.numbers {
    own = worked_by(crews, Person { service: crew.shift.service, number })
    keeps_the_rules(number, own + [crew.shift], longest)
  }

  claim is_lawful(crews + [crew], longest)
  claim every earlier in crews { are_clear(earlier, crew) } by {
    prove every number in crew.numbers {
      earlier.shift.service != crew.shift.service
        or not earlier.numbers.has(number)
        or earlier.shift.end <= crew.shift.start
    }
  }

  prove every person: Person {
    is_in = crew.shift.service == person.service and crew.numbers.has(person.number)
    own = worked_by(crews, person)
    identical(worked_by(crews + [crew], person), if is_in { own + [crew.shift] } else { own })
  }
}

// The two have the same first `early` shifts, and no stint of the week `beyond` is near those.
pub spec fn begin_alike(sunday: [Crew], next: [Crew], beyond: [Stint], early: Int) -> Bool {
  0 <= early <= min(sunday.size, next.size) and every i in 0..early {
    sunday[i].shift == next[i].shift and every stint in beyond { is_far_from(next[i].shift, stint) }
  }
}

// A Sunday that's filled alone begins with the same crews as its whole week does.
pub proof fn the_same_start_has_the_same_crews(
  sunday: [Crew],
  next: [Crew],
  beyond: [Stint],
  early: Int,
  settings: Settings,
) {
  require is_filled(sunday, [], settings) and is_filled(next, beyond, settings)
  require begin_alike(sunday, next, beyond, early)
  claim identical(sunday[..early], next[..early])

  if early > 0 {
    last = early - 1
    the_same_start_has_the_same_crews(sunday, next, beyond, last, settings)
    (a, b) = (sunday[last], next[last])
    only_one_crew_is_lowest(
      a.numbers,
      b.numbers,
      a.shift,
      sunday[..last],
      settings,
      max(a.numbers.size, b.numbers.size),
    )
  }
}

proof fn only_one_crew_is_lowest(
  a: [Int],
  b: [Int],
  shift: DatedShift,
  earlier: [Crew],
  settings: Settings,
  count: Int,
) {
  require has_the_lowest(a, shift, earlier, [], settings)
  require has_the_lowest(b, shift, earlier, [], settings)
  claim every i in 0..count { a.get(i) == b.get(i) }

  if count > 0 {
    only_one_crew_is_lowest(a, b, shift, earlier, settings, count - 1)
  }
}
