// The Islamic dates that the hotel has been supplied with.
import time
import ../rules/calendar { IslamicDate, Month }

const first_year = 1445
const first_date = time.Date { year: 2023, month: 7, day: 19 }

// Each row is a year.
const month_lengths = [
  [29, 30, 30, 30, 29, 30, 29, 29, 30, 29, 29, 30],
  [29, 30, 30, 30, 29, 30, 30, 29, 29, 30, 29, 29],
  [30, 29, 30, 30, 30, 29, 30, 29, 30, 29, 30, 29],
  [29, 30, 29, 30, 30, 29, 30, 30, 29, 30, 29, 30],
  [29, 29, 30, 29, 30, 29, 30, 30, 29, 30, 30, 29],
  [30, 29, 30, 29, 29, 30, 29, 30, 29, 30, 30, 29],
]

// Returns every date in order, in both calendars.
pub fn dates() -> List<(time.Date, IslamicDate)> {
  var pairs = List<(time.Date, IslamicDate)>()
  for years_on, lengths in month_lengths {
    for month in Month.all {
      for day in 1..=lengths[Int(month)] {
        date = first_date.plus_days(pairs.size) else panic("the almanac is only a few years long")
        pairs.push((date, IslamicDate { year: first_year + years_on, month, day }))
      }
    }
  }

  pairs
}
