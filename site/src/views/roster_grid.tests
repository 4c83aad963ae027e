import test_tabs { BrowserTab, css, role }
import ./driving { open_page }
import ./reading_roster {
  Figures, counts_under, go_to_week_of, headings, hours_on_duty, roster_totals, row_of, rows,
  wait_for_roster,
}

with test_tabs

// Returns each of the person's duties, followed by its shifts.
fn duties_of(tab: BrowserTab, name: Str) -> List<Text> {
  tab.click(name)
  duties = tab.texts(css("dialog li"))
  tab.click("Close")
  expect not tab.is_visible(role(:dialog))
  duties
}

fn numbers_on(tab: BrowserTab, date: Str, times: Str) -> List<Int> {
  var numbers = List<Int>()
  for row in rows(tab) {
    duties = duties_of(tab, row[0]).filter(it => it.starts_with(date))
    if duties.any(it => it.words().list()[4..].has(times)) {
      numbers.push(row[0].cut(' ').1?.to_int() else panic("a name ends in a number"))
    }
  }

  numbers
}

test "a row has a person's duties, their day off and their hours, and opens to their shifts" {
  set_time_limit(240s)
  tab = open_page()
  wait_for_roster(tab)
  expect headings(tab)[..2] == ["Person", "Sun 28 Feb 21 Ramadan"]
  expect headings(tab)[7..] == ["Sat 6 Mar 27 Ramadan", "Hours on duty"]
  expect rows(tab).map(row => row[0]) == List.filled_by(24, i => "Marshal {i + 1}")
  first = row_of(tab, "Marshal 1")
  expect first[1..3] == ["Off", "00:00–05:20"] and first[8] == "31 h 30 min"
  expect duties_of(tab, "Marshal 1")[0]
    == "Mon 1 Mar, 00:00–05:20 00:00–00:40 02:05–02:45 04:30–05:20"
  expect numbers_on(tab, "Mon", "05:35–06:20") == [7, 8, 10, 11]
}

test "Saturday's iftar leaves out a server who starts early on Sunday" {
  set_time_limit(240s)
  tab = open_page()
  wait_for_roster(tab)
  tab.click("Servers")
  unlimited = rows(tab)
  expect unlimited[11][0] == "Server 12" and unlimited[11][7] == ""
  expect unlimited.filter(row => row[7] == "18:10–18:55").map(row => row[0])
    == [13, 15, 16, 17, 18, 19, 20, 22, 23, 24, 25, 26, 27, 29, 30].map(n => "Server {n}")

  tab.type("To hand: servers", "25")
  expect rows(tab) == unlimited[..25]
  go_to_week_of(tab, "2027-03-07")
  expect row_of(tab, "Server 12")[1].starts_with("03:25–")
  tab.type("To hand: servers", "0")
  expect tab.is_visible("No server has a duty this week.")
}

test "a date with no guests has no duties" {
  set_time_limit(240s)
  tab = open_page()
  tab.type("Guests that night", "0")
  wait_for_roster(tab)
  for service in ["Marshals", "Servers", "Attendants"] {
    tab.click(service)
    expect rows(tab).all(row => row[2] is "" | "Off") and rows(tab).any(row => row[3].has(':'))
  }
}

test "the week in which Ramadan ends has both limits" {
  set_time_limit(240s)
  tab = open_page()
  go_to_week_of(tab, "2027-03-09")
  expect headings(tab)[3] == "Tue 9 Mar 1 Shawwal"
  expect row_of(tab, "Marshal 1")[2..4] == ["00:00–05:15", "04:25–12:25"]
}

test "shifts that overlap go to different people, and a longer duty takes in more" {
  set_time_limit(240s)
  tab = open_page()
  go_to_week_of(tab, "2027-10-12")
  expect numbers_on(tab, "Fri", "09:30–10:20") == [1, 2]
  expect numbers_on(tab, "Fri", "10:10–11:20") == [3, 4, 5]
  tab.click("Attendants")
  expect row_of(tab, "Attendant 1")[2] == "08:15–09:35"
  tab.type("Longest duty", "9")
  expect row_of(tab, "Attendant 1")[2] == "08:15–17:10"
}

test "a duty that crosses midnight is marked, and stays in its first date's column" {
  set_time_limit(240s)
  tab = open_page()
  go_to_week_of(tab, "2027-05-18")
  fifth = row_of(tab, "Marshal 5")
  expect fifth[3..5] == ["20:25–04:05 (into the next day)", "17:55–21:10"]
  expect fifth[8] == "23 h 20 min"
  expect duties_of(tab, "Marshal 5")[2].ends_with(" 20:25–21:15 03:20–04:05 on Wed 19 May")
}

test "a week that's cut short has only its own columns, and rows for those with a duty" {
  set_time_limit(240s)
  tab = open_page()
  go_to_week_of(tab, "2029-05-13")
  expect headings(tab).size == 3
  expect rows(tab).map(row => row[0]) == [2, 3, 4, 5, 6, 7, 9].map(n => "Marshal {n}")
  go_to_week_of(tab, "2023-07-19")
  expect headings(tab).size == 6 and headings(tab)[1] == "Wed 19 Jul 1 Muharram"
}

// Returns the minutes in "05:20", or in "31 h 30 min".
fn minutes_in(text: Str) -> Int {
  numbers = text.replace(":", " ").words().list().filter_map(word => word.to_int())
  60 * numbers[0] + numbers[1]
}

// Returns each service's hours, having added them up again from the cells of its grid.
fn hours_that_agree(tab: BrowserTab) -> List<Text> {
  hours = hours_on_duty(tab)
  for i, service in ["Marshals", "Servers", "Attendants"] {
    tab.click(service)
    var total = 0
    for row in rows(tab) {
      duties = row.filter(cell => cell.has(':')).map(cell => cell.split_text("–").list())
      minutes = duties.sum(it => (minutes_in(it[1]) - minutes_in(it[0])).floor_mod(1440))
      expect minutes_in(row[row.size - 1]) == minutes
      total += minutes
    }

    expect minutes_in(hours[i]) == total
  }

  hours
}

test "standby makes up a short duty, in its cell, its list and the hours" {
  set_time_limit(240s)
  tab = open_page()
  go_to_week_of(tab, "2027-10-12")
  expect hours_that_agree(tab) == ["265 h 30 min", "233 h 25 min", "48 h 20 min"]
  expect duties_of(tab, "Attendant 1")[0] == "Mon 11 Oct, 08:15–09:35 08:15–09:35"

  tab.type("Shortest duty", "2")
  expect hours_that_agree(tab) == ["285 h 40 min", "259 h 35 min", "80 h 0 min"]
  first = row_of(tab, "Attendant 1")
  expect first[2] == "08:15–10:15" and first[8] == "12 h 0 min"
  expect duties_of(tab, "Attendant 1")[0]
    == "Mon 11 Oct, 08:15–10:15 08:15–09:35 Standby 09:35–10:15"
  expect tab.has_text(css(".rules"), "stays on standby")

  tab.type("Shortest duty", "3")
  expect hours_that_agree(tab) == ["301 h 20 min", "286 h 35 min", "120 h 0 min"]
  tab.click("Marshals")
  expect row_of(tab, "Marshal 6")[7] == "05:10–08:10"
  tab.click("Servers")
  expect row_of(tab, "Server 1")[6] == "05:35–08:35"
  friday = duties_of(tab, "Server 1")[4]
  expect friday.starts_with("Fri 15 Oct, 05:35–08:35 ") and not friday.contains("Standby")
}

test "an hour's shortest duty makes up iftar, however few are to hand" {
  set_time_limit(240s)
  tab = open_page()
  wait_for_roster(tab)
  tab.type("Shortest duty", "1")
  expect hours_that_agree(tab) == ["561 h 45 min", "194 h 25 min", "72 h 30 min"]
  tab.click("Servers")
  thirteenth = row_of(tab, "Server 13")
  expect thirteenth[2] == "18:05–19:05" and thirteenth[8] == "6 h 0 min"
  expect row_of(tab, "Server 1")[8] == "7 h 25 min"
  tab.type("To hand: servers", "25")
  expect roster_totals(tab)[1]
    == Figures { people: "33 servers", hours: "166 h 10 min", unfilled: 28, under_shortest: 0 }
}

test "standby is marked if it runs past midnight, but not if it ends there" {
  set_time_limit(240s)
  tab = open_page()
  tab.type("Shortest duty", "3")
  go_to_week_of(tab, "2027-05-18")
  fifth = row_of(tab, "Marshal 5")
  expect fifth[2..4] == ["20:25–23:25", "20:25–04:05 (into the next day)"]
  expect fifth[8] == "27 h 40 min"
  go_to_week_of(tab, "2027-05-23")
  tab.click("Servers")
  expect row_of(tab, "Server 9")[6] == "21:00–00:00"

  go_to_week_of(tab, "2029-05-13")
  tab.type("To hand: marshals", "8")
  tab.type("To hand: servers", "8")
  for shortest in ["0", "4"] {
    tab.type("Shortest duty", shortest)
    expect roster_totals(tab).map(it => it.unfilled) == [1, 4, 0]
  }

  expect hours_that_agree(tab) == ["34 h 55 min", "24 h 0 min", "20 h 0 min"]
  tab.click("Servers")
  expect row_of(tab, "Server 7")[1] == "20:55–00:55 (into the next day)"
  expect duties_of(tab, "Server 7")[0]
    .ends_with(" 20:55–21:55 Standby 21:55–00:55 (into the next day)")
  tab.click("Marshals")
  expect duties_of(tab, "Marshal 3")
    == ["Sun 13 May, 03:25–07:25 03:25–04:05 04:30–05:10 Standby 05:10–07:25"]
}

test "standby stops for the rest before the next duty, a day off, and Ramadan's longest duty" {
  set_time_limit(240s)
  tab = open_page()
  tab.type("Shortest duty", "4")
  go_to_week_of(tab, "2027-05-18")
  tab.click("Servers")
  fifth = row_of(tab, "Server 5")
  expect fifth[3] == "13:30–16:50 Under by 0 h 40 min" and fifth[4].starts_with("04:50–")
  expect row_of(tab, "Server 6")[7] == "13:25–16:45 Under by 0 h 40 min"
  expect row_of(tab, "Server 9")[1..3] == ["20:55–00:00 Under by 0 h 55 min", "Off"]
  go_to_week_of(tab, "2027-05-23")
  expect row_of(tab, "Server 6")[1].starts_with("04:45–")

  go_to_week_of(tab, "2027-03-01")
  tab.type("Longest duty", "4")
  expect row_of(tab, "Server 13")[2] == "18:05–20:05 Under by 2 h 0 min"
}

test "a duty that stays under the shortest says by how much, in its cell and in its list" {
  set_time_limit(240s)
  tab = open_page()
  tab.type("Shortest duty", "4")
  go_to_week_of(tab, "2027-03-05")
  tab.click("Attendants")
  expect row_of(tab, "Attendant 7")[6] == "22:40–00:00 Under by 2 h 40 min"
  expect duties_of(tab, "Attendant 7")
    .any(it => it.starts_with("Fri 5 Mar, 22:40–00:00 Under by 2 h 40 min 22:40–"))
  expect row_of(tab, "Attendant 6")[5] == "22:30–00:00 Under by 2 h 30 min"
  expect counts_under(tab) == [0, 0, 6]
  expect hours_on_duty(tab)[2] == "240 h 50 min"

  go_to_week_of(tab, "2027-05-18")
  tab.click("Servers")
  expect row_of(tab, "Server 5")[3] == "13:30–16:50 Under by 0 h 40 min"
  expect counts_under(tab) == [2, 12, 0]
  tab.type("Shortest duty", "0")
  expect not tab.has_text(css("#roster"), "Under by") and counts_under(tab).is_empty()
}

test "one row can have a duty past midnight, one that ends there, a day off and a blank" {
  set_time_limit(240s)
  tab = open_page()
  for label in ["Longest duty", "Shortest duty"] { tab.type(label, "4") }
  wait_for_roster(tab)
  tab.click("Attendants")
  row = row_of(tab, "Attendant 11")
  sunday = "22:30–00:30 (into the next day) Under by 2 h 0 min"
  expect row[1] == sunday and row[3..6] == ["22:30–00:00 Under by 2 h 30 min", "Off", ""]
  expect row[8] == "9 h 30 min"
  expect duties_of(tab, "Attendant 11")[0].starts_with("Sun 28 Feb, {sunday} ")
}

// Returns the mark that a duty's own times call for, and the mark that it has.
fn marks(duty: Str, shortest: Int) -> (Text?, Text?) {
  times = duty.split_text("–").list()
  lacking = 60 * shortest - (minutes_in(times[1]) - minutes_in(times[0])).floor_mod(1440)
  wanted = if lacking > 0 { some("{lacking / 60} h {lacking % 60}") } else { none }
  (wanted, duty.cut_text(" Under by ").1.map(rest => "{rest.cut_text(" min").0}"))
}

test "just the duties whose times come to under the shortest are marked and counted" {
  set_time_limit(240s)
  tab = open_page()

  // Between them, these stop standby at a day off, at the rest, and at Ramadan's longest duty.
  for date in ["2027-03-09", "2027-05-18"] {
    go_to_week_of(tab, date)
    for (longest, shortest) in [(4, 4), (5, 4), (8, 3), (12, 1)] {
      tab.type("Longest duty", "{longest}")
      tab.type("Shortest duty", "{shortest}")
      for i, service in ["Marshals", "Servers", "Attendants"] {
        tab.click(service)
        by_person = rows(tab)
          .map(row => (row[0], row.filter(it => it.has(':')).map(it => marks(it, shortest))))
        cells = by_person.flat_map(it => it.1)
        expect cells.filter(((wanted, shown)) => wanted != shown) == []
        expect counts_under(tab).get(i) == cells.count(it => it.0 is not none)

        // The list of whoever has most marks says the same as their row.
        (name, own) = by_person.max_by(it => it.1.count(mark => mark.0 is not none))
          else panic("somebody has a duty")
        expect duties_of(tab, name).map(it => marks(it.cut(',').1 else "", shortest)) == own
      }
    }
  }
}

test "the grid fits a desktop, and on a phone scrolls by itself with the names in sight" {
  set_time_limit(240s)
  tab = open_page()
  wait_for_roster(tab)
  tab.resize(1280, 800)
  expect not tab.overflows_horizontally(css(".duties"))
  tab.resize(320, 800)
  expect not tab.overflows_horizontally(css("html"))
  name = tab.bounding_box("Marshal 1").x
  tab.scroll_by(css(".duties"), 2000.0, 0.0)
  hours = tab.bounding_boxes(css(".duties .hours"))[0]
  expect tab.bounding_box("Marshal 1").x.is_near(name, 1.0) and hours.x + hours.width < 320.0
}

test "the marks fit a desktop, and can be read on a phone" {
  set_time_limit(240s)
  tab = open_page()
  for label in ["Longest duty", "Shortest duty"] { tab.type(label, "4") }
  wait_for_roster(tab)
  tab.resize(1280, 800)
  expect not tab.overflows_horizontally(css(".duties"))
  tab.resize(320, 800)
  expect not tab.overflows_horizontally(css("html"))

  // There's room for a whole mark beside the names, which stay in sight.
  (grid, name) = (tab.bounding_box(css(".duties")), tab.bounding_boxes(css(".duties td"))[0])
  marks_shown = tab.bounding_boxes(css(".duties .under"))
  expect marks_shown.size > 7 and marks_shown.all(it => 0.0 < it.width < grid.width - name.width)
  tab.click("Marshal 1")
  expect tab.has_text(css("dialog"), "Under by") and not tab.overflows_horizontally(css("dialog"))
}
