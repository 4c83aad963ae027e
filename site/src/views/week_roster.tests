import test_tabs { BrowserTab, css }
import ./driving { open_page }
import ./reading_roster {
  Figures, first_of_march, go_to_week_of, people_needed, places, roster_totals, wait_for_roster,
  week_shown,
}

with test_tabs

test "the plan doesn't wait for the roster, which is the same on every date of its week" {
  set_time_limit(240s)
  tab = open_page()
  expect tab.is_visible("Planning the week's other dates…") and tab.is_visible("36 tables")
  wait_for_roster(tab)
  tab.type("Date", "2027-02-28")
  for _ in 0..7 {
    expect week_shown(tab) == "Sun 28 Feb 2027 to Sat 6 Mar 2027"
    expect roster_totals(tab) == first_of_march
    tab.click("The day after")
  }

  // The last week's roster doesn't stay up meanwhile.
  expect roster_totals(tab).is_empty()
  wait_for_roster(tab)
  expect week_shown(tab) == "Sun 7 Mar 2027 to Sat 13 Mar 2027"
  expect people_needed(tab) == ["21 marshals", "30 servers", "11 attendants"]
}

test "the almanac's first and last weeks are cut short" {
  set_time_limit(240s)
  tab = open_page()
  go_to_week_of(tab, "2029-05-13")
  expect week_shown(tab) == "Sun 13 May 2029"
    and roster_totals(tab)[0] == Figures { people: "9 marshals", hours: "29 h 50 min", unfilled: 0 }
  go_to_week_of(tab, "2023-07-19")
  expect week_shown(tab) == "Wed 19 Jul 2023 to Sat 22 Jul 2023"
  expect people_needed(tab) == ["8 marshals", "9 servers", "5 attendants"]
}

test "the CSV has just the places in each date's plan, however few are to hand" {
  set_time_limit(240s)
  tab = open_page()
  wait_for_roster(tab)
  full = places(tab)
  expect tab.downloads()[0].name == "roster-2027-02-28.csv" and full.size == 592
  expect full[0] == "2027-02-28,21 Ramadan 1448,Elevators,00:00–00:40,Marshal 2"
  expect full[591] == "2027-03-06,27 Ramadan 1448,Laundry,22:30–23:35,Attendant 11"
  tab.type("To hand: servers", "25")
  few = places(tab)
  expect few.size == 592 and few.count(line => line.ends_with(",Unfilled")) == 28
  expect few
      .filter(line => line.contains("03-06,27 Ramadan 1448,Dining,18:10"))
      .map(line => "{line.cut_last(',').1 else ""}")
    == [13, 15, 16, 17, 18, 19, 20, 22, 23, 24, 25].map(n => "Server {n}")
      + List.filled(4, "Unfilled")

  // Each row of a plan begins with its times and its service, and ends in its staff.
  var planned = List<Text>()
  tab.type("Date", "2027-02-28")
  for _ in 0..7 {
    for row in tab.texts(css("#staffing tbody tr")) {
      cells = row.words().list()
      staff = cells[cells.size - 2].to_int() else panic("the staff are a number")
      planned.append(List.filled(staff, "{tab.value("Date")} {cells[1]} {cells[0]}"))
    }

    tab.click("The day after")
  }

  for lines in [full, few] {
    expect lines.map(line => line.split(',').list()).map(it => "{it[0]} {it[2]} {it[3]}") == planned
  }
}

test "the shifts that are short are listed in time order, and by how many" {
  set_time_limit(240s)
  tab = open_page()
  wait_for_roster(tab)
  expect tab.is_visible("No shift is short.")
  tab.type("To hand: servers", "25")
  short = tab.texts(css(".short-shifts tbody tr"))
  expect short.map(row => row.words().list()[4..].join(" "))
    == [3, 4, 3, 4, 3, 1, 6, 4].map(count => count.with_noun("server", "servers"))
  expect short[5] == "Fri 5 Mar 03:30–04:45 1 server"
  expect short[7] == "Sat 6 Mar 18:10–18:55 4 servers"

  for worker in ["marshals", "servers", "attendants"] { tab.type("To hand: {worker}", "0") }
  expect tab.count(css(".short-shifts tbody tr")) == 7 * 17
  tab.resize(320, 800)
  expect not tab.overflows_horizontally(css("html"))
  tab.resize(360, 800)
  expect not tab.overflows_horizontally(css(".short-shifts"))
}

// Returns what the shortest duty must leave alone.
fn all_but_the_hours(tab: BrowserTab) -> List<Text> {
  plan = tab.texts(css("#staffing"))
  plan + people_needed(tab) + tab.texts(css(".short-shifts tr")) + places(tab)
}

test "the shortest duty changes neither the plan, nor who takes each place" {
  set_time_limit(240s)
  tab = open_page()
  go_to_week_of(tab, "2027-10-12")
  for to_hand in ["", "6"] {
    tab.type("To hand: servers", to_hand)
    tab.type("Shortest duty", "0")
    before = all_but_the_hours(tab)
    for shortest in ["2", "4"] {
      tab.type("Shortest duty", shortest)
      expect people_needed(tab) == ["11 marshals", "11 servers", "7 attendants"]
      expect all_but_the_hours(tab) == before
    }
  }
}
