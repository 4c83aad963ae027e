import test_tabs { BrowserTab, css, role, wait }
import ../invented/logbook
import ../rules/examples { at, civil }
import ../rules/staffing
import ./by_hand
import ./driving { downloaded, open_page }

with test_tabs

fn heading(tab: BrowserTab) -> Text { tab.texts(css("#staffing h3")).join("") }

fn shifts(tab: BrowserTab) -> List<Text> { tab.texts(css("#staffing tbody tr")) }

fn totals(tab: BrowserTab) -> List<Text> { tab.texts(css("#staffing dd")) }

test "iftar is staffed at the date's own Maghrib, for its own guests" {
  set_time_limit(120s)
  alike = logbook.recorded_days()
    .filter(it => it.islamic.month == :ramadan and it.islamic.day <= 20 and it.date.weekday() != 5)
  seated = by_hand.count(
    alike,
    (day, it) => it.service == :dining and -5 <= Int(it.minute) - day.timetable.maghrib < 25,
  )
  tables = (seated * 100).ceil_div(by_hand.guests(alike))
  by_start = [-5, 0, 5, 10].map(
    start => by_hand.count(
      alike,
      (day, it) => it.service == :dining
        and start <= Int(it.minute) - day.timetable.maghrib < start + 15,
    )
  )
  busiest = ((by_start.max() else 0) * 100).ceil_div(by_hand.guests(alike))

  tab = open_page()
  tab.click("First of Ramadan")
  expect heading(tab) == "1 Ramadan 1449 Fri 28 Jan 2028"
  tab.type("Date", "2027-02-08")
  tab.type("Guests that night", "100")
  expect heading(tab) == "1 Ramadan 1448 Mon 8 Feb 2027"
  expect totals(tab)[0] == "100" and totals(tab)[3] == "{alike.size}"

  // Maghrib is at 18:14, and two servers see to five tables in a quarter of an hour.
  iftar: List<Text> = [
    "17:55–18:40",
    "Dining",
    "5 min before Maghrib to 25 after",
    "{tables} tables",
    "{busiest} tables",
    "{(2 * busiest).ceil_div(5)} servers",
  ]
  expect shifts(tab).has(iftar.join(" "))

  tab.click("Download as CSV")
  expect tab.downloads()[0].name == "staffing-2027-02-08.csv"
  expect downloaded(tab)[1..].map(line => line.replace(",", " ")) == shifts(tab)
}

test "the table and the CSV give each shift's busiest 15 minutes, and the staff for them" {
  set_time_limit(120s)
  tab = open_page()
  expect totals(tab) == ["236", "70.8", "20", "25"] and shifts(tab).size == 17
  expect tab.texts(css("#staffing th"))
    == ["On duty", "Service", "For the peak at", "Expect", "Busiest 15 min", "Staff"]
  expect tab.has_text(css("#staffing"), "sized for its busiest 15 minutes")
  tab.click("Download as CSV")
  lines = downloaded(tab)
  expect lines[0] == "On duty,Service,For the peak at,Expect,Busiest 15 min,Staff"
  expect lines[1..].map(line => line.replace(",", " ")) == shifts(tab)
  expect lines.has(
    "18:05–18:50,Dining,5 min before Maghrib to 25 after,47 tables,36 tables,15 servers"
  )
  expect lines.has("03:30–04:45,Dining,105–45 min before Fajr,55 tables,24 tables,10 servers")
  expect lines.has("11:40–12:25,Elevators,40–10 min before Dhuhr,22 calls,15 calls,3 marshals")
  expect lines.has("22:30–23:35,Laundry,22:40–23:35,19 bags,9 bags,5 attendants")

  // A phone leaves out "Expect", but not what the staff are sized for.
  tab.resize(390, 800)
  expect tab.is_visible("36 tables") and not tab.is_visible("47 tables")
}

test "a real day can bring more than a shift's staff can see to, and the note says so" {
  set_time_limit(120s)
  days = logbook.recorded_days().filter(it => it.date == civil("2026-03-18"))
  busiest = List
      .filled_by(
        26,
        i => by_hand.count(
          days,
          (_, it) => it.service == :elevator and 0 <= Int(it.minute) - at(18, 30) - i < 15,
        ),
      )
      .max()
    else 0

  // Three marshals can see to 15 calls in a quarter of an hour.
  tab = open_page()
  tab.type("Date", "2026-03-18")
  expect shifts(tab)
    .any(it => it.starts_with("18:30–19:10 Elevators") and it.ends_with(" 3 marshals"))
  expect busiest > 30
  expect tab.has_text(
    css("#staffing"),
    `"Busiest 15 min" is an average over such days, and a real day often brings more.`,
  )
  expect not tab.has_text(css("#staffing"), "keep up")
}

test "for one guest, each shift has one person" {
  set_time_limit(120s)
  tab = open_page()
  tab.type("Guests that night", "1")
  expect tab.texts(css("#staffing .shift")) == List.filled(17, "1") and totals(tab)[1] == "13.8"
}

test "a Friday at Mina says how few days set its size, and other dates don't" {
  set_time_limit(120s)
  tab = open_page()
  tab.type("Date", "2027-05-14")
  expect totals(tab) == ["235", "22.5", "5", "140", "Only 3 set the size"]
  expect shifts(tab).any(
    row => row.starts_with("20:55–22:00 Dining") and row.ends_with(" 12 tables 6 tables 3 servers")
  )
  tab.type("Date", "2027-10-12")
  expect totals(tab) == ["127", "38.5", "9", "822"]

  // This is one of the three, and isn't planned from itself.
  tab.type("Date", "2025-06-06")
  expect totals(tab)[3..5] == ["139", "Only 2 set the size"]
}

test "a past date's totals say how much of its own demand came in shift hours" {
  set_time_limit(120s)
  days = logbook.recorded_days()
  day = days.first_where(it => it.date == civil("2025-01-15")) else panic("it was recorded")
  guests = by_hand.guests([day])
  plan = staffing.plan(days, day, u16(guests))
  on_duty = List.filled_by(
    1440,
    minute => plan.shifts.filter(it => it.start <= minute < it.end).sum(it => it.staff),
  )
  met = 100.0 * F64(plan.covered(day.records)) / F64(day.records.size)

  tab = open_page()
  tab.click("Floor 2")
  tab.type("Date", "2025-01-15")
  expect totals(tab) == [
    "{guests}",
    (F64(on_duty.sum()) / 60.0).to_fixed(1),
    "{on_duty.max() else 0}",
    "{plan.days_learned_from}",
    "{met.to_fixed(0)}%",
  ]
  expect met > 75.0
}

test "it starts at today, and a new date has its own bookings" {
  set_time_limit(120s)
  tab = open_page()
  expect heading(tab) == "22 Ramadan 1448 Mon 1 Mar 2027" and totals(tab).size == 4
  tab.type("Guests that night", "7")
  tab.click("The day after")
  expect heading(tab) == "23 Ramadan 1448 Tue 2 Mar 2027" and tab.value("Guests that night") == ""
  tab.type("Guests that night", "7")
  tab.type("Date", "2023-07-19")
  expect tab.value("Guests that night") == "" and tab.is_disabled("The day before")
}

test "a mistaken date or number of guests gets advice and no plan" {
  set_time_limit(120s)
  tab = open_page()
  for mistake in ["many", "-1", "241"] {
    tab.type("Guests that night", mistake)
    expect tab.has_text(role(:alert), "from 0 to 240") and shifts(tab).is_empty()
  }

  tab.type("Guests that night", "0")
  expect tab.is_visible("No guests, so no shifts.") and tab.is_disabled("Download as CSV")
  for mistake in ["2031-01-01", ""] {
    tab.type("Date", mistake)
    expect tab.is_visible("Choose a date from Wed 19 Jul 2023 to Sun 13 May 2029.")
    expect shifts(tab).is_empty() and tab.is_disabled("The day after")
  }

  tab.click("Today")
  expect heading(tab) == "22 Ramadan 1448 Mon 1 Mar 2027"
}

test "a date that's half typed has no plan, and typing can go on" {
  set_time_limit(120s)
  tab = open_page()
  tab.type("Guests that night", "200")
  tab.press_in("Date", "backspace")
  expect tab.has_text(role(:alert), "Choose a date from") and shifts(tab).is_empty()
  expect tab.value("Guests that night") == ""
  for key in ["0", "4"] { tab.press(key) }
  expect heading(tab) == "24 Shawwal 1448 Thu 1 Apr 2027"
}

test "today turns at Mecca's midnight, which is 21:00 UTC" {
  set_time_limit(120s)
  tab = open_page()
  wait(11h + 50m)
  tab.click("Today")
  expect heading(tab) == "22 Ramadan 1448 Mon 1 Mar 2027"
  wait(20m)
  tab.click("Today")
  expect heading(tab) == "23 Ramadan 1448 Tue 2 Mar 2027"
}

test "on the Day of Arafah, the one rush before Dhuhr is given by the prayer" {
  set_time_limit(120s)
  tab = open_page()
  tab.click("Day of Arafah")
  expect heading(tab) == "9 Dhul Hijjah 1448 Sat 15 May 2027"
  expect shifts(tab)
      .filter(row => row.contains("before Dhuhr"))
      .map(row => row.words().list()[..3].join(" "))
    == ["11:20–12:15 Elevators 45–5"]
}

test "iftar's peak is whole in the table, at any width, and the table still sorts" {
  set_time_limit(120s)
  tab = open_page()
  iftar = css("#staffing td", text: "5 min before Maghrib to 25 after")
  for width in 320..=1600 by 64 {
    tab.resize(width, 800)
    expect not tab.overflows_horizontally(iftar)
  }

  tab.click("Staff")
  expect shifts(tab).size == 17 and shifts(tab)[16].ends_with("15 servers")
}
