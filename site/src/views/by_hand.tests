// Slow and obvious sums over the invented records, which share no code with the rules. The page
// tests compare what's shown with these.
import ../rules/hotel { Day, Record, Service }

pub const every_floor: List<Int> = [1, 2, 3, 4, 5, 6, 7, 8]

pub fn count(days: [Day], is_counted: fn(Day, Record) -> Bool) -> Int {
  var total = 0
  for day in days {
    for record in day.records {
      if is_counted(day, record) { total += 1 }
    }
  }

  total
}

pub fn keep(days: [Day], is_kept: fn(Day, Record) -> Bool) -> List<Day> {
  days.map(day => Day { ..day, records: day.records.filter(it => is_kept(day, it)) })
}

pub fn guests(days: [Day], floors: [Int] = every_floor) -> Int {
  days.sum(day => floors.sum(floor => Int(day.guests[floor - 1])))
}

pub fn per_hundred(records: Int, guest_nights: Int) -> Text {
  (100.0 * F64(records) / F64(guest_nights)).to_fixed(1)
}

// Returns these services' records on these floors, per 100 of those floors' guests.
pub fn rate(days: [Day], services: [Service], floors: [Int]) -> Text {
  records = count(days, (_, it) => services.has(it.service) and floors.has(it.floor))
  per_hundred(records, guests(days, floors))
}

// Returns which prayer is nearest, from 0 to 4, and the minutes from it.
pub fn from_nearest(day: Day, record: Record) -> (Int, Int) {
  times = day.timetable
  offsets = [times.fajr, times.dhuhr, times.asr, times.maghrib, times.isha].map(
    it => Int(record.minute) - it
  )
  var nearest = 0
  for i, offset in offsets {
    if offset.abs() < offsets[nearest].abs() { nearest = i }
  }

  (nearest, offsets[nearest])
}

// `place` gives a lane, and the minutes in it. A column is a lane, and which five minutes of it.
fn five_minute_counts(days: [Day], place: fn(Day, Record) -> (Int, Int)) -> Map<(Int, Int), Int> {
  var counts = Map<(Int, Int), Int>()
  for day in days {
    for record in day.records {
      (lane, minutes) = place(day, record)
      counts.get_or_insert((lane, minutes.floor_div(5)), 0) += 1
    }
  }

  counts
}

// Goes through every minute of every day, and adds that day's guests to the column that it's in.
pub fn guest_minutes(
  days: [Day],
  place: fn(Day, Record) -> (Int, Int),
  floors: [Int] = every_floor,
) -> Map<(Int, Int), Int> {
  var totals = Map<(Int, Int), Int>()
  for day in days {
    staying = guests([day], floors)
    for minute in 0..1440 {
      (lane, minutes) = place(day, Record { minute, service: :elevator, floor: 1 })
      totals.get_or_insert((lane, minutes.floor_div(5)), 0) += staying
    }
  }

  totals
}

// Returns the hourly rate of each column that counts at least a quarter of the guests.
pub fn column_rates(
  days: [Day],
  place: fn(Day, Record) -> (Int, Int),
  floors: [Int] = every_floor,
) -> Map<(Int, Int), F64> {
  (counts, shown) = (five_minute_counts(days, place), F64(guests(days, floors)))
  var rates = Map<(Int, Int), F64>()
  for column, total in guest_minutes(days, place, floors) {
    counted = F64(total) / 5.0
    if counted >= shown / 4.0 {
      rates[column] = 1200.0 * F64(counts.get(column) else 0) / counted
    }
  }

  rates
}

// Returns the hourly rate of the busiest five minutes.
pub fn highest_rate(
  days: [Day],
  place: fn(Day, Record) -> (Int, Int),
  floors: [Int] = every_floor,
) -> Text {
  (column_rates(days, place, floors).values().max() else 0.0).to_fixed(1)
}

// Returns the share of the records that the busiest three hours hold.
pub fn busiest_share(days: [Day], place: fn(Day, Record) -> (Int, Int)) -> Text {
  counts = five_minute_counts(days, place).values().sorted().reversed()
  "{(100.0 * F64(counts[..36].sum()) / F64(counts.sum())).to_fixed(0)}%"
}

// Returns the points of a path such as "M0,0 L5,-2".
pub fn points(path: Text?) -> List<(F64, F64)> {
  text = path else panic("there's no such path")
  text.words().list().map(word => {
    (x, y) = word[1..].cut(',')
    (x.to_float() else panic("x isn't a number"), y?.to_float() else panic("y isn't a number"))
  })
}
