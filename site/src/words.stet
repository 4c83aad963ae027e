// How the page writes times, dates and rates.
import ./rules/timetable { Alignment, minutes_per_day }

// A time outside the day is written as the clock would show it.
pub fn clock(minutes: Int) -> Text {
  minute = minutes.floor_mod(minutes_per_day)
  "{(minute / 60).zero_pad(2)}:{(minute % 60).zero_pad(2)}"
}

expect [0, 305, 1440, -10].map(clock) == ["00:00", "05:05", "00:00", "23:50"]

pub fn signed(minutes: Int) -> Text {
  if minutes < 0 { "−{-minutes}" } else { "+{minutes}" }
}

pub fn alignment(chosen: Alignment) -> Text {
  match chosen {
    :from(:midnight) => "clock time"
    :from(prayer) => "minutes from {prayer.label}"
    :nearest_prayer => "minutes from the nearest prayer"
  }
}
