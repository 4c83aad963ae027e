test "Ramadan begins about eleven days earlier each year" {
  starts = dates().filter(((_, islamic)) => islamic.month == :ramadan and islamic.day == 1)
  expect starts.map(((date, _)) => "{date}")
    == ["2024-03-11", "2025-03-01", "2026-02-18", "2027-02-08", "2028-01-28", "2029-01-16"]
}
