// What the invented guests tend to do. The rules never see this, and have to find it in the
// records.
import ../rules/hotel { Day, Service }
import ../rules/timetable { Anchor }

// A bell curve of demand, centered `offset` minutes from its anchor. `spread` is its standard
// deviation in minutes, and `size` is how many records it makes for each hundred guests.
pub data Habit { service: Service, anchor: Anchor, offset: Int, spread: Int, size: Int }

fn habit(service: Service, anchor: Anchor, offset: Int, spread: Int, size: Int) -> Habit {
  Habit { service, anchor, offset, spread, size }
}

const hours = 60

const every_day: List<Habit> = [
  habit(:elevator, :fajr, -30, spread: 8, size: 11),
  habit(:elevator, :fajr, 35, spread: 6, size: 10),
  habit(:elevator, :asr, -22, spread: 7, size: 9),
  habit(:elevator, :asr, 28, spread: 5, size: 8),
  habit(:elevator, :maghrib, -28, spread: 8, size: 15),
  habit(:elevator, :maghrib, 22, spread: 4, size: 6),
  habit(:elevator, :isha, -18, spread: 4, size: 6),
  habit(:elevator, :midnight, 10 * hours, spread: 10, size: 7),  // The tour buses leave.
  habit(:elevator, :midnight, 14 * hours, spread: 6 * hours, size: 24),
  habit(:dining, :midnight, 21 * hours, spread: 5 * hours, size: 3),
  habit(:laundry, :midnight, 14 * hours, spread: 5 * hours, size: 4),
]

const weekday_noon: List<Habit> = [
  habit(:elevator, :dhuhr, -25, spread: 7, size: 8),
  habit(:elevator, :dhuhr, 30, spread: 5, size: 8),
]

// People leave early to find a place for the Friday sermon.
const friday_noon: List<Habit> = [
  habit(:elevator, :dhuhr, -75, spread: 14, size: 20),
  habit(:elevator, :dhuhr, 50, spread: 7, size: 20),
]

const not_fasting: List<Habit> = [
  habit(:elevator, :isha, 32, spread: 6, size: 15),
  habit(:dining, :fajr, 62, spread: 9, size: 8),
  habit(:dining, :midnight, 8 * hours, spread: 18, size: 12),
  habit(:dining, :midnight, 14 * hours, spread: 14, size: 10),
  habit(:dining, :isha, 68, spread: 12, size: 22),
  habit(:laundry, :midnight, 9 * hours, spread: 15, size: 11),
  habit(:laundry, :midnight, 16 * hours + 45, spread: 13, size: 7),
]

const fasting: List<Habit> = [
  habit(:elevator, :isha, 105, spread: 8, size: 17),  // Tarawih ends.
  habit(:dining, :fajr, -75, spread: 14, size: 24),   // Suhoor.
  habit(:dining, :maghrib, 10, spread: 6, size: 20),  // Iftar.
  habit(:laundry, :midnight, 11 * hours, spread: 15, size: 9),
  habit(:laundry, :midnight, 23 * hours + 10, spread: 11, size: 8),
]

// The night prayer of the last ten nights is held at a fixed hour.
const night_vigil: List<Habit> = [
  habit(:elevator, :midnight, 25, spread: 7, size: 12),
  habit(:elevator, :midnight, 2 * hours + 30, spread: 7, size: 12),
]

pub fn habits_on(day: Day) -> List<Habit> {
  noon = if day.weekday() == :friday { friday_noon } else { weekday_noon }
  match day.islamic.routine() {
    :ordinary | :mina => every_day + noon + not_fasting
    :ramadan => every_day + noon + fasting
    :last_ten => every_day + noon + fasting + night_vigil
  }
}
