// Lemmas about filling shifts one after another.
part of roster

proof fn one_more_crew(crews: [Crew], crew: Crew, longest: Int) {
  require is_lawful(crews, longest)
  require every number in crew.numbers {
    own = worked_by(crews, Person { service: crew.shift.service, number })
    keeps_the_rules(number, own + [crew.shift], longest)
  }

  claim is_lawful(crews + [crew], longest)

  prove every person: Person {
    is_in = crew.shift.service == person.service and crew.numbers.has(person.number)
    own = worked_by(crews, person)
    identical(worked_by(crews + [crew], person), if is_in { own + [crew.shift] } else { own })
  }
}
