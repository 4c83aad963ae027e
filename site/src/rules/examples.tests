// Small days whose answers can be worked out by hand.
import time
import ./calendar { IslamicDate }
import ./day_plans { DayPlan }
import ./duties { DatedShift, midnight_of }
import ./hotel { Day, Floor, Record, Service }
import ./staffing { Shift }
import ./timetable { Minute, Timetable }

pub fn at(hour: Int, minute: Int) -> Minute { hour * 60 + minute }

pub fn civil(text: Str) -> time.Date { time.Date.parse(text) else panic("that isn't a date") }

pub const winter = Timetable {
  fajr: at(5, 40),
  dhuhr: at(12, 30),
  asr: at(15, 30),
  maghrib: at(18, 0),
  isha: at(19, 30),
}

pub const summer = Timetable {
  fajr: at(4, 10),
  dhuhr: at(12, 20),
  asr: at(15, 40),
  maghrib: at(19, 0),
  isha: at(20, 30),
}

pub fn record(minute: Minute, service: Service = :elevator, floor: Floor = 1) -> Record {
  Record { minute, service, floor }
}

// A Wednesday in the Umrah season, with 40 guests.
pub fn winter_day(records: List<Record> = []) -> Day {
  Day {
    date: civil("2025-01-15"),
    islamic: IslamicDate { year: 1446, month: :rajab, day: 15 },
    timetable: winter,
    guests: [10, 30, 0, 0, 0, 0, 0, 0],
    records,
  }
}

// A Monday in the Hajj season, with 160 guests.
pub fn summer_day(records: List<Record> = []) -> Day {
  Day {
    date: civil("2025-06-16"),
    islamic: IslamicDate { year: 1446, month: :dhul_hijjah, day: 20 },
    timetable: summer,
    guests: [20; 8],
    records,
  }
}

// These name some of the days that `march_day` and `shift_on` count to.
pub const sunday = 0
pub const monday = 1
pub const tuesday = 2
pub const wednesday = 3
pub const saturday = 6
pub const next_sunday = 7

// Counts from Sunday 7 March 2027. That and Monday are the last two days of Ramadan.
pub fn march_day(days_on: Int) -> Day {
  Day {
    ..winter_day(),
    date: civil("2027-03-07").plus_days(days_on) else panic("it's only a few weeks away"),
    islamic: if days_on < 2 {
      IslamicDate { year: 1448, month: :ramadan, day: 28 + days_on }
    } else {
      IslamicDate { year: 1448, month: :shawwal, day: days_on - 1 }
    },
  }
}

pub fn booked_plan(days_on: Int, shifts: List<Shift> = []) -> DayPlan {
  day = march_day(days_on)
  DayPlan { day, guests: day.guest_count(), shifts }
}

// This is for more guests than are booked.
pub fn typed_plan(days_on: Int, shifts: List<Shift> = []) -> DayPlan {
  DayPlan { day: march_day(days_on), guests: 100, shifts }
}

// `start` and `end` are minutes from that day's midnight.
pub fn shift_on(
  days_on: Int,
  start: Int,
  end: Int,
  staff: Int = 1,
  service: Service = :elevator,
) -> DatedShift {
  day = march_day(days_on)
  midnight = midnight_of(day.date)
  DatedShift {
    date: day.date,
    islamic: day.islamic,
    service,
    start: midnight + start,
    end: midnight + end,
    staff,
  }
}
