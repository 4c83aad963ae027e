import ../rules/examples { at, civil }
import ../rules/timetable { prayers }

test "the solstices' times are within five minutes of Mecca's usual ones" {
  (date, usual) = each(
    ("2025-06-21", [at(4, 11), at(12, 23), at(15, 42), at(19, 6), at(20, 36)]),
    ("2025-12-21", [at(5, 32), at(12, 19), at(15, 23), at(17, 44), at(19, 14)]),
  )
  times = timetable_for(civil(date), :rajab)
  for i, prayer in prayers { expect (times.time_of(prayer) - usual[i]).abs() <= 5 }
}

test "Isha is half an hour later in Ramadan" {
  date = civil("2025-03-01")
  expect timetable_for(date, :ramadan).isha == timetable_for(date, :shaban).isha + 30
}
