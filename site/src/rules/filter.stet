// Choosing records: by service, floor and day, or by a brushed span of time.
import ./calendar { Season, Weekday }
import ./hotel { Day, Floor, Record, Service }
import ./spans { Span }

// An empty list lets everything through.
pub data Filter {
  services: List<Service> = [],
  floors: List<Floor> = [],
  seasons: List<Season> = [],
  weekdays: List<Weekday> = [],
}

pub fn allows<T: Equal>(chosen: [T], value: T) -> Bool { chosen.is_empty() or chosen.has(value) }

pub fn toggle<T: Equal + Copy>(edit chosen: List<T>, value: T) {
  from value

  if chosen.has(value) { chosen.retain(other => other != value) } else { chosen.push(value) }
}

pub fn Filter.allows_day(self, day: Day) -> Bool {
  allows(@seasons, day.season()) and allows(@weekdays, day.weekday())
}

pub fn Filter.allows_record(self, record: Record) -> Bool {
  allows(@services, record.service) and allows(@floors, record.floor)
}

// Returns the days that pass, each with just its records that pass.
pub fn Filter.narrow(self, days: [Day]) -> List<Day> {
  var passed = List<Day>()
  for day in days {
    if @allows_day(day) {
      passed.push(day.with_records(day.records.filter(it => @allows_record(it))))
    }
  }

  passed
}

// Narrows the days once for each service, in the order of `Service.all`, whichever are chosen.
pub fn Filter.narrow_by_service(self, days: [Day]) -> List<List<Day>> {
  Service.all.map(service => Filter { ..copy self, services: [service] }.narrow(days))
}

// Returns every day, each with just its records in the span. A day with none left is still there,
// since its guests still count toward a rate.
pub fn within(days: [Day], span: Span) -> List<Day> {
  claim result.size == days.size
  claim every i in 0..days.size {
    result[i].guests == days[i].guests
      and result[i].records
        == days[i].records.filter(it => span.holds(days[i].timetable, it.minute))
  }

  days.map(day => day.with_records(day.records.filter(it => span.holds(day.timetable, it.minute))))
}
