// Plausible prayer times for Mecca, from a rough model of the sun. They aren't for praying by.
import math { tau }
import time
import ../rules/calendar { Month }
import ../rules/timetable { Minute, Timetable }

const latitude = 21.42
const longitude = 39.83

// Mecca's clocks keep the time of this longitude all year.
const zone_longitude = 45.0

// The sun's height at each of these, in degrees.
const dawn_altitude = -18.5
const sunset_altitude = -0.83

pub fn timetable_for(date: time.Date, month: Month) -> Timetable {
  turn = tau * F64(date.day_of_year() - 1) / 365.0
  tilt = declination(turn)
  noon = 720.0 + 4.0 * (zone_longitude - longitude) - equation_of_time(turn)

  // At Asr, a stick's shadow is longer than it was at noon by the stick's own height.
  asr_altitude = (1.0 / (1.0 + (latitude.to_radians() - tilt).abs().tan())).atan().to_degrees()
  maghrib = to_minute(noon + minutes_from_noon(sunset_altitude, tilt))
  Timetable {
    fajr: to_minute(noon - minutes_from_noon(dawn_altitude, tilt)),
    dhuhr: to_minute(noon),
    asr: to_minute(noon + minutes_from_noon(asr_altitude, tilt)),
    maghrib,
    isha: maghrib + (if month == :ramadan { 120 } else { 90 }),
  }
}

// This and the next are the first terms of Spencer's series. `turn` is the year's angle so far.
fn declination(turn: F64) -> F64 {
  0.006918 - 0.399912 * turn.cos() + 0.070257 * turn.sin() - 0.006758 * (2.0 * turn).cos()
}

fn equation_of_time(turn: F64) -> F64 {
  0.428 * turn.cos() - 7.351 * turn.sin() - 3.349 * (2.0 * turn).cos() - 9.362 * (2.0 * turn).sin()
}

// Returns how long the sun takes to sink from noon to this altitude.
fn minutes_from_noon(altitude: F64, tilt: F64) -> F64 {
  place = latitude.to_radians()
  cosine = (altitude.to_radians().sin() - place.sin() * tilt.sin()) / (place.cos() * tilt.cos())
  4.0 * cosine.acos().to_degrees()
}

fn to_minute(minutes: F64) -> Minute {
  minutes.round().to_int() else panic("the sun rises and sets every day in Mecca")
}
