// Guests that are typed for several dates, and the rosters that follow from them.
import random
import test_tabs { BrowserTab, css }
import time
import ../invented/logbook
import ../rules/by_the_book { Given, Shown, Wanted }
import ../rules/duties { DatedShift, dated }
import ../rules/examples { civil }
import ../rules/hotel { Day, Service }
import ../rules/roster { Person, Settings }
import ../rules/staffing
import ../words
import ./driving { open_page }
import ./reading_roster {
  Figures, first_of_march, go_to_week_of, hours_on_duty, people_needed, places, roster_totals,
  row_of, starting, wait_for_roster, week_shown,
}

with test_tabs

fn type_guests(tab: BrowserTab, date: Str, guests: Str) {
  tab.type("Date", date)
  tab.type("Guests that night", guests)
}

// Returns the numbers of those who take the shift with these times, in the week that's shown.
fn crew(tab: BrowserTab, worker: Str, date: Str, times: Str) -> List<Int> {
  wait_for_roster(tab)
  starting(places(tab), date, times, "{times}.")
    .filter_map(person => person.strip_prefix("{worker} ")?.to_int())
}

test "a full Sunday passes over a marshal who worked late on a full Saturday" {
  set_time_limit(240s)
  tab = open_page()
  type_guests(tab, "2027-08-14", "240")
  wait_for_roster(tab)
  expect starting(places(tab), "2027-08-14", "19:00", "24:00").has("Marshal 9")
  tab.click("The day after")
  tab.type("Guests that night", "240")
  expect crew(tab, "Marshal", "2027-08-15", "03:40–04:25") == [2, 3, 6, 7]
}

fn shifts_for(history: [Day], day: Day, guests: Int) -> List<DatedShift> {
  staffing.plan(history, day, u16(guests)).shifts.map(shift => dated(day, shift))
}

fn in_week(by_day: [List<DatedShift>], week: Int) -> List<DatedShift> {
  by_day[7 * week..min(7 * week + 7, by_day.size)].flat_map(shifts => shifts)
}

fn line_for(given: Given) -> Text {
  (shift, number) = (given.shift, given.number else panic("everyone is to hand"))
  [
    "{shift.date}",
    words.islamic_date(shift.islamic),
    "{shift.service.label}",
    words.times_on(shift.date, shift.start, shift.end),
    words.person(Person { service: shift.service, number }),
  ].join(",")
}

fn expect_roster(tab: BrowserTab, book: Shown) {
  expect places(tab).sorted() == book.given.map(line_for).sorted()
  for i, service in Service.all {
    minutes = book.stays.filter(it => it.service == service).sum(it => it.end - it.start)
    expect hours_on_duty(tab)[i] == words.hours(minutes)
  }
}

test "whatever is typed, in any order, each week is by the book and rested from the last" {
  set_time_limit(480s)
  history = logbook.recorded_days()
  days = logbook.booked_days().filter(it => civil("2027-08-01") <= it.date <= civil("2027-08-22"))
  booked = days.map(day => shifts_for(history, day, day.guest_count()))
  var planned = copy booked, typed = Map<time.Date, Int>(), rng = random.new(1)

  // Both weekends are filled, and a weekday. Then each of those gets some other entry.
  var filled: List<Int> = [6, 7, 10, 13, 14], entries: List<Text> = ["", "241", "0", "x", "180"]
  rng.shuffle(edit filled)
  var steps = filled.map(i => (i, Text("240")))
  rng.shuffle(edit filled)
  for at, i in filled { steps.push((i, entries[at])) }

  tab = open_page()
  tab.type("Shortest duty", "4")
  for (i, entry) in steps {
    day = days[i]
    type_guests(tab, "{day.date}", entry)
    tab.click("The day before")
    _ = typed.swap_remove(day.date)
    if entry.to_int() is some(guests) and guests <= 240 { typed[day.date] = guests }
    planned[i] = shifts_for(history, day, typed.get(day.date) else day.guest_count())

    wanted = List.filled_by(4, week => Wanted {
      booked: in_week(booked, week),
      typed: in_week(planned, week),
      has_typed_sunday: typed.has(days[7 * week].date),
    })

    book = by_the_book.with_typed_guests(wanted, Settings { shortest_duty: 4 })
    for week in 0..3 {
      date = days[7 * week + rng.below(7)].date
      go_to_week_of(tab, "{date}")
      expect_roster(tab, book[week])
      expect tab.value("Guests that night") == (typed.get(date).map(it => "{it}") else "")
      expect by_the_book.are_rested(book[week].stays, book[week + 1].stays)
    }
  }
}

fn guests_planned(tab: BrowserTab) -> Text { tab.texts(css("#staffing dd"))[0] }

test "a full weekend comes to the same in either order, and Sunday's guests leave Saturday alone" {
  set_time_limit(240s)
  tab = open_page()
  for dates in [["2027-08-14", "2027-08-15"], ["2027-08-15", "2027-08-14"]] {
    tab.reload()
    for date in dates { type_guests(tab, date, "240") }
    tab.type("Date", "2027-08-15")
    expect crew(tab, "Marshal", "2027-08-15", "03:40–04:25") == [2, 3, 6, 7]
    expect crew(tab, "Server", "2027-08-15", "05:10–06:00") == [2, 3, 4, 5, 6]
    expect row_of(tab, "Marshal 9")[1] == "11:35–19:30"
    expect people_needed(tab) == ["17 marshals", "23 servers", "12 attendants"]
    tab.click("The day before")
    expect tab.value("Guests that night") == "240" and guests_planned(tab) == "240"
    expect hours_on_duty(tab) == ["256 h 5 min", "120 h 25 min", "49 h 5 min"]
  }
}

test "clearing, a bad entry and a reload each put the bookings back" {
  set_time_limit(240s)
  tab = open_page()
  type_guests(tab, "2027-08-15", "240")
  for last in ["", "241"] {
    type_guests(tab, "2027-08-14", "240")
    for entry in ["2", "24", last] { tab.type("Guests that night", entry) }
    tab.click("The day after")
    expect crew(tab, "Marshal", "2027-08-15", "03:40–04:25") == [2, 3, 7, 9]
    tab.click("The day before")
    expect tab.value("Guests that night") == "" and guests_planned(tab) == "107"
  }

  tab.reload()
  tab.type("Date", "2027-08-15")
  expect tab.value("Guests that night") == "" and guests_planned(tab) == "112"
  expect crew(tab, "Marshal", "2027-08-15", "03:40–04:25") == [2, 3]
}

test "a Sunday looks back through each earlier Sunday that has typed guests" {
  set_time_limit(240s)
  tab = open_page()
  for (date, last) in [
    ("2027-02-14", [14, 21]),
    ("2027-02-07", [13, 14]),
    ("2027-02-06", [14, 21]),
  ] {
    type_guests(tab, date, "240")
    tab.type("Date", "2027-02-14")
    expect crew(tab, "Server", "2027-02-14", "03:40–04:55")
      == [2, 3, 4, 5, 6, 7, 9, 10, last[0], last[1]]
  }
}

fn typed_dates(tab: BrowserTab) -> List<Text> { tab.texts(css(".typed-dates")) }

test "every date of a week shows the same roster, which names the dates with typed guests" {
  set_time_limit(240s)
  tab = open_page()
  for date in ["2027-08-15", "2027-08-14", "2027-08-13"] { type_guests(tab, date, "240") }
  wait_for_roster(tab)
  (roster, lines) = (tab.texts(css("#roster")), places(tab))
  expect typed_dates(tab) == [
    "This roster uses the typed guests of Fri 13 Aug 2027 (240 guests) and Sat 14 Aug 2027 (240 guests).",
  ]
  expect people_needed(tab) == ["19 marshals", "22 servers", "11 attendants"] and lines.size == 358
  expect hours_on_duty(tab) == ["300 h 55 min", "134 h 40 min", "53 h 45 min"]

  // None of these waits for the roster.
  for day in logbook.booked_days()
      .filter(it => civil("2027-08-08") <= it.date <= civil("2027-08-14")) {
    tab.type("Date", "{day.date}")
    expect tab.texts(css("#roster")) == roster and places(tab) == lines
    expect guests_planned(tab) == if day.date.day >= 13 { "240" } else { "{day.guest_count()}" }
  }

  expect tab.has_text(css(".rules"), "The rest between two weeks needs the same settings for both.")
  expect tab.has_text(css(".rules"), "A reload forgets typed guests")
}

test "the number that's booked is kept too, but nothing is kept for a date outside the almanac" {
  set_time_limit(240s)
  tab = open_page()
  type_guests(tab, "2029-05-14", "5")
  go_to_week_of(tab, "2029-05-13")
  (totals, booked) = (roster_totals(tab), guests_planned(tab))
  expect tab.value("Guests that night") == "" and typed_dates(tab).is_empty()
  tab.type("Guests that night", booked)
  tab.click("Today")
  go_to_week_of(tab, "2029-05-13")
  expect tab.value("Guests that night") == booked and roster_totals(tab) == totals
  expect typed_dates(tab)
    == ["This roster uses the typed guests of Sun 13 May 2029 ({booked} guests)."]
}

test "someone whose standby Ramadan cuts short on a full Saturday has rested by Sunday" {
  set_time_limit(240s)
  tab = open_page()
  for label in ["Longest duty", "Shortest duty"] { tab.type(label, "4") }
  for date in ["2027-02-27", "2027-02-28"] { type_guests(tab, date, "240") }
  expect crew(tab, "Marshal", "2027-02-28", "05:35–06:20") == [12, 13, 16, 17]
  go_to_week_of(tab, "2027-02-27")
  expect row_of(tab, "Marshal 17")[7] == "15:05–17:05 Under by 2 h 0 min"
}

test "typed guests count in their own date's week, until they're cleared" {
  set_time_limit(240s)
  tab = open_page()
  tab.type("Guests that night", "0")
  wait_for_roster(tab)
  expect hours_on_duty(tab) == ["478 h 35 min", "142 h 15 min", "60 h 25 min"]
  expect places(tab).size == 508
  tab.type("Guests that night", "many")
  expect tab.is_visible("There's no roster until there's a plan above.")
  expect roster_totals(tab).is_empty()
  tab.type("Guests that night", "0")
  tab.click("The day after")
  expect places(tab).size == 508
  tab.click("The day before")
  tab.type("Guests that night", "")
  expect roster_totals(tab) == first_of_march
}

test "more guests on a Sunday don't call in someone who worked on Saturday night" {
  set_time_limit(240s)
  tab = open_page()
  go_to_week_of(tab, "2027-10-09")
  late = starting(places(tab), "2027-10-09", "18:00", "24:00")
  tab.click("The day after")
  tab.type("Guests that night", "240")
  wait_for_roster(tab)
  early = starting(places(tab), "2027-10-10", "00:00", "06:00")
  expect late.size > 5 and early.size > 5 and not early.has("Unfilled")
  expect early.filter(person => late.has(person)) == []
  expect tab.has_text(css("#roster"), "still resting")
  tab.type("Guests that night", "")
  expect week_shown(tab).starts_with("Sun 10 Oct")
    and not tab.has_text(css("#roster"), "still resting")
}

test "who starts a Sunday whose guests are typed goes by the longest duty" {
  set_time_limit(240s)
  tab = open_page()
  tab.type("Date", "2027-10-10")
  tab.type("Guests that night", "240")
  wait_for_roster(tab)
  for (longest, numbers) in [("8", [2, 3, 5, 7]), ("6", [2, 3, 4, 7]), ("12", [2, 3, 7, 10])] {
    tab.type("Longest duty", longest)
    expect starting(places(tab), "2027-10-10", "04:00–04:45", "04:01")
      == numbers.map(n => "Marshal {n}")
  }
}

test "more guests on a Sunday don't call in someone who is resting from Saturday's standby" {
  set_time_limit(240s)
  tab = open_page()
  tab.type("Date", "2027-05-30")
  tab.type("Guests that night", "240")
  wait_for_roster(tab)
  before = starting(places(tab), "2027-05-30", "04:45", "04:46")
  tab.type("Shortest duty", "4")
  after = starting(places(tab), "2027-05-30", "04:45", "04:46")
  expect before.has("Server 6") and not after.has("Server 6")
  expect after.size == before.size and not after.has("Unfilled")
}

test "each way to reach a date recalls its typed guests, written plainly" {
  set_time_limit(240s)
  tab = open_page()
  tab.type("Guests that night", "200")
  tab.click("The day after")
  tab.type("Guests that night", " 007 ")
  tab.click("27 Ramadan")
  expect tab.value("Date") == "2027-03-06" and tab.value("Guests that night") == ""
  tab.type("Guests that night", "1")
  tab.click("Today")
  expect tab.value("Guests that night") == "200"
  tab.click("The day after")
  expect tab.value("Guests that night") == "7"
  wait_for_roster(tab)
  expect typed_dates(tab) == [
    "This roster uses the typed guests of Mon 1 Mar 2027 (200 guests), Tue 2 Mar 2027 (7 guests) and Sat 6 Mar 2027 (1 guest).",
  ]
  expect hours_on_duty(tab) == ["427 h 35 min", "119 h 35 min", "53 h 35 min"]
}

test "a Sunday with its booked number typed is named, but doesn't look back" {
  set_time_limit(240s)
  tab = open_page()
  type_guests(tab, "2027-08-14", "240")
  for (guests, looks_back) in [("112", false), ("113", true)] {
    type_guests(tab, "2027-08-15", guests)
    wait_for_roster(tab)
    expect typed_dates(tab)
      == ["This roster uses the typed guests of Sun 15 Aug 2027 ({guests} guests)."]
    expect tab.has_text(css("#roster"), "still resting") == looks_back
    expect people_needed(tab) == ["10 marshals", "13 servers", "6 attendants"]
  }
}

test "a full Sunday leaves a place unfilled sooner than call in someone who is resting" {
  set_time_limit(240s)
  tab = open_page()
  tab.type("To hand: marshals", "6")
  for date in ["2027-08-14", "2027-08-15"] { type_guests(tab, date, "240") }
  expect crew(tab, "Marshal", "2027-08-15", "03:40–04:25") == [2, 3, 6]
  expect tab.texts(css(".short-shifts tbody tr"))[0] == "Sun 15 Aug 03:40–04:25 1 marshal"
  expect roster_totals(tab)[0]
    == Figures { people: "17 marshals", hours: "215 h 5 min", unfilled: 42 }
}

test "the almanac's first Sunday looks back at a week of four days" {
  set_time_limit(240s)
  tab = open_page()
  type_guests(tab, "2023-07-23", "240")
  expect crew(tab, "Marshal", "2023-07-23", "03:30–04:10") == [2, 3, 6, 7]
  type_guests(tab, "2023-07-22", "240")
  tab.click("The day after")
  expect crew(tab, "Marshal", "2023-07-23", "03:30–04:10") == [2, 3, 4, 6]
}

test "mistakes in the settings and the date lose neither the typed guests nor the service shown" {
  set_time_limit(240s)
  tab = open_page()
  tab.type("Guests that night", "200")
  wait_for_roster(tab)
  tab.click("Servers")
  before = tab.texts(css("#roster"))
  tab.type("Longest duty", "13")
  type_guests(tab, "", "5")
  tab.click("Today")
  tab.type("Longest duty", "8")
  expect tab.value("Guests that night") == "200"
  expect tab.texts(css("#roster")) == before and tab.is_visible("Server 1")
}
