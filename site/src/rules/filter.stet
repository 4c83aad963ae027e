// Choosing records: by service, floor and day, or by a brushed span of time.
import ./calendar { Season, Weekday }
import ./hotel { Day, Floor, Record, Service }
import ./spans { Span }

// An empty list lets everything through.
pub data Filter {
  services: List<Service> = [],
  floors: List<Floor> = [],
  seasons: List<Season> = [],
  weekdays: List<Weekday> = [],
}

pub fn allows<T: Equal>(chosen: [T], value: T) -> Bool { chosen.is_empty() or chosen.has(value) }

pub fn toggle<T: Equal + Copy>(edit chosen: List<T>, value: T) {
  from value
  claim chosen.has(value) != (old chosen).has(value)
  claim every other: T {
    other == value or chosen.has(other) == (old chosen).has(other)
  }

  if chosen.has(value) { chosen.retain(other => other != value) } else { chosen.push(value) }
}

pub fn Filter.allows_day(self, day: Day) -> Bool {
  // The season is that of the day's supplied Islamic month.
  claim result
    == ((@seasons.is_empty() or @seasons.has(day.islamic.month.season))
      and (@weekdays.is_empty() or @weekdays.has(calendar.weekday_of(day.date))))

  allows(@seasons, day.season()) and allows(@weekdays, day.weekday())
}

pub fn Filter.allows_record(self, record: Record) -> Bool {
  claim result
    == ((@services.is_empty() or @services.has(record.service))
      and (@floors.is_empty() or @floors.has(record.floor)))

  allows(@services, record.service) and allows(@floors, record.floor)
}

pub spec fn Filter.narrowed(self, day: Day) -> Day {
  Day { ..day, records: day.records.filter(it => @allows_record(it)) }
}

// Returns the days that pass, each with just its records that pass.
pub fn Filter.narrow(self, days: [Day]) -> List<Day> {
  // A day that passes keeps its dates, its timetable and its guests, even with no records left.
  claim result == days.filter(day => @allows_day(day)).map(day => @narrowed(day))

  var passed = List<Day>()
  for day in days {
    if @allows_day(day) {
      passed.push(day.with_records(day.records.filter(it => @allows_record(it))))
    }
  }

  passed
}

// Narrows the days once for each service, in the order of `Service.all`, whichever are chosen.
pub fn Filter.narrow_by_service(self, days: [Day]) -> List<List<Day>> {
  claim result.size == Service.all.size
  claim every service: Service {
    result[Int(service)]
      == Filter {
        services: [service],
        floors: @floors,
        seasons: @seasons,
        weekdays: @weekdays,
      }.narrow(days)
  }

  Service.all.map(service => Filter { ..copy self, services: [service] }.narrow(days))
}

// Returns every day, each with just its records in the span. A day with none left is still there,
// since its guests still count toward a rate.
pub fn within(days: [Day], span: Span) -> List<Day> {
  claim result.size == days.size

  // Only the records change, so those that are left are still aligned by their own day's timetable,
  // and laid out by its Islamic date.
  claim every i, day in days {
    result[i]
      == Day { ..day, records: day.records.filter(it => span.holds(day.timetable, it.minute)) }
  }

  days.map(day => day.with_records(day.records.filter(it => span.holds(day.timetable, it.minute))))
}
