// Years laid side by side, by their supplied Islamic dates.
import ./calendar { Month, longest_month }
import ./hotel { Day }

pub const places_per_year = Month.all.size * longest_month

// Returns the index of the year's day at each place. The thirtieth of a short month has none.
pub fn lay_out(days: [Day], year: Int) -> List<Int?> {
  claim result.size == places_per_year
  claim every place in 0..places_per_year {
    if result[place] is some(index) {
      0 <= index < days.size
        and days[index].islamic.year == year
        and days[index].islamic.place_in_year() == place
    }
  }

  claim every day in days {
    if day.islamic.year == year { result[day.islamic.place_in_year()] is not none }
  }

  var places: List<Int?> = List.filled(places_per_year, none)
  for index, day in days {
    if day.islamic.year == year { places[day.islamic.place_in_year()] = index }
  }

  places
}

pub fn years_of(days: [Day]) -> List<Int> {
  // Every Islamic year that has a day gets a strip, and just one.
  claim every year: Int {
    result.has(year) == days.any(day => day.islamic.year == year)
  }

  claim every later in 0..result.size { not result[..later].has(result[later]) }

  var years = List<Int>()
  for day in days { years.push_unique(day.islamic.year) }
  years
}
