// The invented hotel: three years of records, and then three of bookings. The seed is fixed, so
// everyone sees the same hotel.
import random { Rng }
import time
import ../rules/calendar { IslamicDate }
import ../rules/hotel { Day, Floor, Record, Service, floor_count }
import ../rules/timetable { Minute }
import ./almanac
import ./habits { Habit }
import ./sun

const seed = 1445
const last_recorded_year = 1447
const beds_per_floor = 30
pub const beds = beds_per_floor * floor_count

pub fn recorded_days() -> List<Day> {
  almanac.dates()
    .filter(((_, islamic)) => islamic.year <= last_recorded_year)
    .map(((date, islamic)) => add_records(booked_day(date, islamic)))
}

// Returns every day in the almanac, with its timetable and its guests but no records.
pub fn booked_days() -> List<Day> {
  almanac.dates().map(((date, islamic)) => booked_day(date, islamic))
}

fn booked_day(date: time.Date, islamic: IslamicDate) -> Day {
  var rng = random.stream(seed, date.day_number())
  var guests: [u16; floor_count] = [0; floor_count]

  // The top two floors are closed for upkeep in Safar.
  open_floors = if islamic.month == :safar { floor_count - 2 } else { floor_count }
  for index in 0..open_floors {
    filled = F64(beds_per_floor * percent_full(islamic)) / 100.0 + 2.0 * rng.normal()
    guests[index] = u16(filled.round().to_int_clamped(1, beds_per_floor))
  }

  Day { date, islamic, timetable: sun.timetable_for(date, islamic.month), guests }
}

fn percent_full(date: IslamicDate) -> Int {
  match date.month {
    :muharram | :safar => 32
    :rabi_1 | :rabi_2 => 48
    :jumada_1 | :jumada_2 => 56
    :rajab | :shaban => 66
    :ramadan => 76 + date.day
    :shawwal => max(40, 80 - 4 * date.day)
    :dhul_qadah => 40 + 2 * date.day
    :dhul_hijjah => min(100, 160 - 4 * date.day)
  }
}

fn add_records(take day: Day) -> Day {
  var rng = random.stream(-seed, day.date.day_number())
  present = if day.islamic.routine() == :mina { 0.25 } else { 1.0 }
  liveliness = present * (1.0 + 0.06 * rng.normal())
  for habit in habits.habits_on(day) {
    for floor in 1..=floor_count {
      usual = F64(habit.size * day.guests_on(floor)) / 100.0
      for _ in 0..poisson(edit rng, usual * liveliness * appetite(habit.service, floor)) {
        offset = middle(habit, floor) + F64(habit.spread) * rng.normal()
        minute = Minute.of(day.timetable.time_of(habit.anchor) + offset.round().to_int_clamped())
          else continue
        day.records.push(Record { minute, service: habit.service, floor })
      }
    }
  }

  day
}

// Low floors take the stairs, and the suites at the top eat in and send out more laundry.
fn appetite(service: Service, floor: Floor) -> F64 {
  match service {
    :elevator => min(0.3 + 0.25 * F64(floor), 1.15)
    :dining => 1.27 - 0.06 * F64(floor)
    :laundry => if floor > floor_count - 2 { 1.75 } else { 0.75 }
  }
}

// The higher the floor, the earlier its guests leave for a prayer and the later they're back.
fn middle(habit: Habit, floor: Floor) -> F64 {
  offset = F64(habit.offset)
  if habit.service != :elevator or habit.anchor == :midnight { return offset }
  offset + offset.sign() * 1.5 * F64(floor - 5)
}

// Returns a random count with this mean, by Knuth's method.
fn poisson(edit rng: Rng, mean: F64) -> Int {
  limit = (-mean).exp()
  var count = 0, product = rng.float()
  while product > limit {
    count += 1
    product *= rng.float()
  }

  count
}
