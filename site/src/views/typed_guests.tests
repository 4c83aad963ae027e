// Guests that are typed for several dates, and the rosters that follow from them.
import random
import test_tabs { BrowserTab }
import time
import ../invented/logbook
import ../rules/by_the_book { Given, Shown, Wanted }
import ../rules/duties { DatedShift, dated }
import ../rules/examples { civil }
import ../rules/hotel { Day, Service }
import ../rules/roster { Person, Settings }
import ../rules/staffing
import ../words
import ./driving { go_to_week_of, open_page, places, roster_totals, starting, wait_for_roster }

with test_tabs

fn type_guests(tab: BrowserTab, date: Str, guests: Str) {
  tab.type("Date", date)
  tab.type("Guests that night", guests)
}

// Returns the numbers of those who take the shift with these times, in the week that's shown.
fn crew(tab: BrowserTab, worker: Str, date: Str, times: Str) -> List<Int> {
  wait_for_roster(tab)
  starting(places(tab), date, times, "{times}.")
    .filter_map(person => person.strip_prefix("{worker} ")?.to_int())
}

test "a full Sunday passes over a marshal who worked late on a full Saturday" {
  set_time_limit(240s)
  tab = open_page()
  type_guests(tab, "2027-08-14", "240")
  wait_for_roster(tab)
  expect starting(places(tab), "2027-08-14", "19:00", "24:00").has("Marshal 9")
  tab.click("The day after")
  tab.type("Guests that night", "240")
  expect crew(tab, "Marshal", "2027-08-15", "03:40–04:25") == [2, 3, 6, 7]
}

fn shifts_for(history: [Day], day: Day, guests: Int) -> List<DatedShift> {
  staffing.plan(history, day, u16(guests)).shifts.map(shift => dated(day, shift))
}

fn in_week(by_day: [List<DatedShift>], week: Int) -> List<DatedShift> {
  by_day[7 * week..min(7 * week + 7, by_day.size)].flat_map(shifts => shifts)
}

fn line_for(given: Given) -> Text {
  (shift, number) = (given.shift, given.number else panic("everyone is to hand"))
  [
    "{shift.date}",
    words.islamic_date(shift.islamic),
    "{shift.service.label}",
    words.times_on(shift.date, shift.start, shift.end),
    words.person(Person { service: shift.service, number }),
  ].join(",")
}

fn expect_roster(tab: BrowserTab, book: Shown) {
  expect places(tab).sorted() == book.given.map(line_for).sorted()
  for i, service in Service.all {
    minutes = book.stays.filter(it => it.service == service).sum(it => it.end - it.start)
    expect roster_totals(tab)[i].contains(", {words.hours(minutes)},")
  }
}

test "whatever is typed, in any order, each week is by the book and rested from the last" {
  set_time_limit(480s)
  history = logbook.recorded_days()
  days = logbook.booked_days().filter(it => civil("2027-08-01") <= it.date <= civil("2027-08-22"))
  booked = days.map(day => shifts_for(history, day, day.guest_count()))
  var planned = copy booked, typed = Map<time.Date, Int>(), rng = random.new(1)

  // Both weekends are filled, and a weekday. Then each of those gets some other entry.
  var filled: List<Int> = [6, 7, 10, 13, 14], entries: List<Text> = ["", "241", "0", "x", "180"]
  rng.shuffle(edit filled)
  var steps = filled.map(i => (i, Text("240")))
  rng.shuffle(edit filled)
  for at, i in filled { steps.push((i, entries[at])) }

  tab = open_page()
  tab.type("Shortest duty", "4")
  for (i, entry) in steps {
    day = days[i]
    type_guests(tab, "{day.date}", entry)
    tab.click("The day before")
    _ = typed.swap_remove(day.date)
    if entry.to_int() is some(guests) and guests <= 240 { typed[day.date] = guests }
    planned[i] = shifts_for(history, day, typed.get(day.date) else day.guest_count())

    wanted = List.filled_by(4, week => Wanted {
      booked: in_week(booked, week),
      typed: in_week(planned, week),
      has_typed_sunday: typed.has(days[7 * week].date),
    })

    book = by_the_book.with_typed_guests(wanted, Settings { shortest_duty: 4 })
    for week in 0..3 {
      date = days[7 * week + rng.below(7)].date
      go_to_week_of(tab, "{date}")
      expect_roster(tab, book[week])
      expect tab.value("Guests that night") == (typed.get(date).map(it => "{it}") else "")
      expect by_the_book.are_rested(book[week].stays, book[week + 1].stays)
    }
  }
}
