fn routines(month: Month, days: [DayOfMonth]) -> List<Routine> {
  days.map(day => IslamicDate { year: 1446, month, day }.routine())
}

test "routines change on their Islamic dates" {
  expect routines(:ramadan, [1, 20, 21, 30]) == [:ramadan, :ramadan, :last_ten, :last_ten]
  expect routines(:dhul_hijjah, [7, 8, 12, 13]) == [:ordinary, :mina, :mina, :ordinary]
  expect routines(:shawwal, [1, 10]) == [:ordinary, :ordinary]
}
