// How the page writes times, dates and rates.
import time
import zone
import ./rules/calendar { IslamicDate }
import ./rules/duties { midnight_of }
import ./rules/filter { Filter }
import ./rules/hotel { Service }
import ./rules/rates { Rate }
import ./rules/roster { Person }
import ./rules/spans { Span }
import ./rules/timetable { Alignment, minutes_per_day }

// A time outside the day is written as the clock would show it.
pub fn clock(minutes: Int) -> Text {
  minute = minutes.floor_mod(minutes_per_day)
  "{(minute / 60).zero_pad(2)}:{(minute % 60).zero_pad(2)}"
}

expect [0, 305, 1440, -10].map(clock) == ["00:00", "05:05", "00:00", "23:50"]

// `start` and `end` are minutes from a date's midnight.
pub fn times(start: Int, end: Int) -> Text {
  clock_times(start, end) + midnights_crossed(start, end)
}

pub fn clock_times(start: Int, end: Int) -> Text { "{clock(start)}–{clock(end)}" }

// This is empty, or else begins with a space.
pub fn midnights_crossed(start: Int, end: Int) -> Text {
  before = if start < 0 { " (from the day before)" } else { "" }
  after = if end > minutes_per_day { " (into the next day)" } else { "" }
  "{before}{after}"
}

// The same as `times`, for a shift or a duty of this date, on the roster's running clock.
pub fn times_on(civil: time.Date, start: Int, end: Int) -> Text {
  times(start - midnight_of(civil), end - midnight_of(civil))
}

pub fn hours(minutes: Int) -> Text { "{minutes / 60} h {minutes % 60} min" }

expect [0, 59, 9960].map(hours) == ["0 h 0 min", "0 h 59 min", "166 h 0 min"]

// Such as "Marshal".
pub fn worker(service: Service) -> Text { service.worker[..1].upper_ascii() + service.worker[1..] }

pub fn person(of: Person) -> Text { "{worker(of.service)} {of.number}" }

pub fn date(civil: time.Date) -> Text { zone.format("%a %-d %b %Y", civil.start_of_day()) }

pub fn date_without_year(civil: time.Date) -> Text {
  zone.format("%a %-d %b", civil.start_of_day())
}

pub fn islamic_date(of: IslamicDate) -> Text { "{of.day} {of.month.label} {of.year}" }

pub fn signed(minutes: Int) -> Text {
  if minutes < 0 { "−{-minutes}" } else { "+{minutes}" }
}

pub fn alignment(chosen: Alignment) -> Text {
  match chosen {
    :from(:midnight) => "clock time"
    :from(prayer) => "minutes from {prayer.label}"
    :nearest_prayer => "minutes from the nearest prayer"
  }
}

pub fn span(of: Span) -> Text {
  prayer = of.anchor.label
  if of.anchor == :midnight { return clock_times(of.from, of.to) }
  if of.to <= 0 { return "{-of.from}–{-of.to} min before {prayer}" }
  if of.from >= 0 { return "{of.from}–{of.to} min after {prayer}" }
  "{-of.from} min before {prayer} to {of.to} after"
}

expect span(Span { anchor: :midnight, from: 540, to: 575 }) == "09:00–09:35"
expect span(Span { anchor: :fajr, from: -45, to: 0 }) == "45–0 min before Fajr"
expect span(Span { anchor: :isha, from: 0, to: 20 }) == "0–20 min after Isha"
expect span(Span { anchor: :asr, from: -5, to: 20 }) == "5 min before Asr to 20 after"

pub fn rate(of: Rate) -> Text { of.per_hundred_guests()?.to_fixed(1) else "–" }

// Rounds to the nearest whole percent.
pub fn percent(part: Int, whole: Int) -> Int {
  if whole == 0 { 0 } else { (200 * part + whole) / (2 * whole) }
}

expect [percent(2, 3), percent(1, 3), percent(0, 0)] == [67, 33, 0]

pub fn services(chosen: Filter) -> Text {
  listed(chosen.services.map(service => service.label.lower_ascii()), "every service")
}

pub fn floors_and_days(chosen: Filter) -> Text {
  floors = listed(chosen.floors.sorted().map(floor => "floor {floor}"), "every floor")
  weekdays = listed(chosen.weekdays.map(weekday => "{weekday.label}s"), "every day")
  seasons = listed(chosen.seasons.map(season => "{season.label}"), "every season")
  "{floors}, on {weekdays} of {seasons}"
}

pub fn listed(items: [Text], if_empty: Str) -> Text {
  last = items.last() else return if_empty
  if items.size == 1 { last } else { "{items[..items.size - 1].join(", ")} and {last}" }
}

expect floors_and_days(Filter { floors: [8, 1, 2], weekdays: [:friday] })
  == "floor 1, floor 2 and floor 8, on Fridays of every season"
