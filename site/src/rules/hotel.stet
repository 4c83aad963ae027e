// What the hotel writes down each day.
import time
import ./calendar { IslamicDate, Season, Weekday }
import ./timetable { Minute, Timetable }

// `hourly_capacity` is how many records one member of staff can see to in an hour.
pub table Service | label: Str  | unit: Str | worker: Str | hourly_capacity: Int {
  elevator        | "Elevators" | "call"    | "marshal"   | 20
  dining          | "Dining"    | "table"   | "server"    | 10
  laundry         | "Laundry"   | "bag"     | "attendant" | 8
}

pub const floor_count = 8

pub type Floor = Int where 1 <= it <= floor_count

// One elevator call, one table seated, or one bag of laundry, for guests of that floor.
pub data Record { minute: Minute, service: Service, floor: Floor }

// A day holds its own records, so they can't be parted from its timetable or its guests. `guests`
// has the number staying that night on each floor, from the first floor up.
pub data Day {
  date: time.Date,
  islamic: IslamicDate,
  timetable: Timetable,
  guests: [u16; floor_count],
  records: List<Record> = [],
}

pub fn Day.season(self) -> Season { @islamic.month.season }

pub fn Day.weekday(self) -> Weekday { calendar.weekday_of(@date) }

pub fn Day.is_friday(self) -> Bool { @weekday() == :friday }

pub fn Day.guests_on(self, floor: Floor) -> Int { @guests[floor - 1] }

pub fn Day.guest_count(self) -> Int { @guests.sum(count => Int(count)) }

pub fn Day.with_records(self, take records: List<Record>) -> Day { Day { ..self, records } }
