// A search of the days that names a date or a month, in either calendar.
import text_search
import ./calendar { Month, Weekday }
import ./hotel { Day }

const civil_months: List<Text> = [
  "jan", "feb", "mar", "apr", "may", "jun", "jul", "aug", "sep", "oct", "nov", "dec",
]

// The Islamic calendar won't reach this year for five centuries.
const first_civil_year = 2000

type EitherMonth = civil(Int) | islamic(Month)

pub type DateSearch { weekday: Weekday?, day: Int?, month: EitherMonth, year: Int? }

// Reads a month with its day before it, its year after it, or both. A whole civil date may begin
// with its weekday. Any other search is none.
pub fn DateSearch.read(search: Str) -> DateSearch? {
  folded = text_search.fold(search)
  var words = folded.words().list()
  weekday = weekday_named(try words.first())
  if weekday is not none { words.remove(0) }
  day = day_named(try words.first())
  if day is not none { words.remove(0) }
  year = year_named(try words.last())
  if year is not none { _ = words.pop() }
  month = try month_named(words.join(" "))

  is_civil = month is :civil(_)
  if day is none and year is none { return none }
  if weekday is not none and (not is_civil or day is none or year is none) { return none }

  // "Ramadan 2025" is no date, and its words already find that year's Ramadan.
  if year is some(number) and (number >= first_civil_year) != is_civil { return none }
  DateSearch { weekday, day, month, year }
}

fn weekday_named(word: Str) -> Weekday? {
  Weekday.all.first_where(it => word == it.name or word == it.name[..3])
}

fn day_named(word: Str) -> Int? {
  number = try word.parse_digits(10)
  if word.size <= 2 and 1 <= number <= 31 { number } else { none }
}

fn year_named(word: Str) -> Int? {
  if word.size == 4 { word.parse_digits(10) } else { none }
}

fn month_named(name: Str) -> EitherMonth? {
  if civil_months.find(name) is some(index) { return EitherMonth.civil(index + 1) }
  EitherMonth.islamic(try Month.all.first_where(it => it.label.lower_ascii() == name))
}

pub fn DateSearch.finds(self, found: Day) -> Bool {
  (is_in_month, day, year) = match @month {
    :civil(month) => (found.date.month == month, Int(found.date.day), Int(found.date.year))
    :islamic(month) => (found.islamic.month == month, found.islamic.day, found.islamic.year)
  }

  is_in_month
    and (@day is none or @day == day)
    and (@year is none or @year == year)
    and (@weekday is none or @weekday == found.weekday())
}
