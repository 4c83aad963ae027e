test "the records cover three whole Islamic years, and match the bookings" {
  recorded = recorded_days()
  booked = booked_days()
  expect recorded.size == 354 + 354 + 355
  for i, day in recorded {
    expect Day { ..day, records: [] } == booked[i]
    expect not day.records.is_empty()
    expect day.records.all(record => day.guests_on(record.floor) > 0)
  }
}

test "the hotel is far fuller at the end of Ramadan than in Safar, when two floors close" {
  for day in booked_days() {
    if day.islamic.routine() == :last_ten { expect day.guest_count() > 200 }
    if day.islamic.month == :safar { expect day.guest_count() < 80 and day.guests_on(8) == 0 }
  }
}
