// Slow and obvious sums over the invented records, which share no code with the rules. The page
// tests compare what's shown with these.
import ../rules/hotel { Day, Record }

const every_floor: List<Int> = [1, 2, 3, 4, 5, 6, 7, 8]

pub fn count(days: [Day], is_counted: fn(Day, Record) -> Bool) -> Int {
  var total = 0
  for day in days {
    for record in day.records {
      if is_counted(day, record) { total += 1 }
    }
  }

  total
}

pub fn guests(days: [Day], floors: [Int] = every_floor) -> Int {
  days.sum(day => floors.sum(floor => Int(day.guests[floor - 1])))
}

pub fn per_hundred(records: Int, guest_nights: Int) -> Text {
  (100.0 * F64(records) / F64(guest_nights)).to_fixed(1)
}

// Returns which prayer is nearest, from 0 to 4, and the minutes from it.
pub fn from_nearest(day: Day, record: Record) -> (Int, Int) {
  times = day.timetable
  offsets = [times.fajr, times.dhuhr, times.asr, times.maghrib, times.isha].map(
    it => Int(record.minute) - it
  )
  var nearest = 0
  for i, offset in offsets {
    if offset.abs() < offsets[nearest].abs() { nearest = i }
  }

  (nearest, offsets[nearest])
}

// `place` gives a lane, and the minutes in it.
pub fn five_minute_counts(days: [Day], place: fn(Day, Record) -> (Int, Int)) -> List<Int> {
  var counts = Map<(Int, Int), Int>()
  for day in days {
    for record in day.records {
      (lane, minutes) = place(day, record)
      counts.get_or_insert((lane, minutes.floor_div(5)), 0) += 1
    }
  }

  counts.values()
}

// Returns the hourly rate of the busiest five minutes.
pub fn highest_rate(
  days: [Day],
  place: fn(Day, Record) -> (Int, Int),
  floors: [Int] = every_floor,
) -> Text {
  per_hundred(12 * (five_minute_counts(days, place).max() else 0), guests(days, floors))
}

// Returns the share of the records that the busiest three hours hold.
pub fn busiest_share(days: [Day], place: fn(Day, Record) -> (Int, Int)) -> Text {
  counts = five_minute_counts(days, place).sorted().reversed()
  "{(100.0 * F64(counts[..36].sum()) / F64(counts.sum())).to_fixed(0)}%"
}

// Returns the points of a path such as "M0,0 L5,-2".
pub fn points(path: Text?) -> List<(F64, F64)> {
  text = path else panic("there's no such path")
  text.words().list().map(word => {
    (x, y) = word[1..].cut(',')
    (x.to_float() else panic("x isn't a number"), y?.to_float() else panic("y isn't a number"))
  })
}
