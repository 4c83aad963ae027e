import test_tabs { BrowserTab, css }
import ./driving { open_page }
import ./reading_roster {
  Figures, go_to_week_of, hours_on_duty, people_needed, places, roster_totals, starting,
  wait_for_roster,
}

with test_tabs

const first_of_march: List<Figures> = [
  Figures { people: "24 marshals", hours: "557 h 35 min", unfilled: 0 },
  Figures { people: "33 servers", hours: "166 h 0 min", unfilled: 0 },
  Figures { people: "11 attendants", hours: "70 h 50 min", unfilled: 0 },
]

fn heading(tab: BrowserTab) -> Text { tab.texts(css("#roster h3")).join("") }

test "the plan doesn't wait for the roster, which is the same on every date of its week" {
  set_time_limit(240s)
  tab = open_page()
  expect tab.is_visible("Planning the week's other dates…") and tab.is_visible("36 tables")
  wait_for_roster(tab)
  tab.type("Date", "2027-02-28")
  for _ in 0..7 {
    expect heading(tab) == "Sun 28 Feb 2027 to Sat 6 Mar 2027"
    expect roster_totals(tab) == first_of_march
    tab.click("The day after")
  }

  // The last week's roster doesn't stay up meanwhile.
  expect roster_totals(tab).is_empty()
  wait_for_roster(tab)
  expect heading(tab) == "Sun 7 Mar 2027 to Sat 13 Mar 2027"
  expect people_needed(tab) == ["21 marshals", "30 servers", "11 attendants"]
}

test "typed guests count in their own date's week, until they're cleared" {
  set_time_limit(240s)
  tab = open_page()
  tab.type("Guests that night", "0")
  wait_for_roster(tab)
  expect hours_on_duty(tab) == ["478 h 35 min", "142 h 15 min", "60 h 25 min"]
  expect places(tab).size == 508
  tab.type("Guests that night", "many")
  expect tab.is_visible("There's no roster until there's a plan above.")
  expect roster_totals(tab).is_empty()
  tab.type("Guests that night", "0")
  tab.click("The day after")
  expect places(tab).size == 508
  tab.click("The day before")
  tab.type("Guests that night", "")
  expect roster_totals(tab) == first_of_march
}

test "the almanac's first and last weeks are cut short" {
  set_time_limit(240s)
  tab = open_page()
  go_to_week_of(tab, "2029-05-13")
  expect heading(tab) == "Sun 13 May 2029"
    and roster_totals(tab)[0] == Figures { people: "9 marshals", hours: "29 h 50 min", unfilled: 0 }
  go_to_week_of(tab, "2023-07-19")
  expect heading(tab) == "Wed 19 Jul 2023 to Sat 22 Jul 2023"
  expect people_needed(tab) == ["8 marshals", "9 servers", "5 attendants"]
}

test "the CSV has just the places in each date's plan, however few are to hand" {
  set_time_limit(240s)
  tab = open_page()
  wait_for_roster(tab)
  full = places(tab)
  expect tab.downloads()[0].name == "roster-2027-02-28.csv" and full.size == 592
  expect full[0] == "2027-02-28,21 Ramadan 1448,Elevators,00:00–00:40,Marshal 2"
  expect full[591] == "2027-03-06,27 Ramadan 1448,Laundry,22:30–23:35,Attendant 11"
  tab.type("To hand: servers", "25")
  few = places(tab)
  expect few.size == 592 and few.count(line => line.ends_with(",Unfilled")) == 28
  expect few
      .filter(line => line.contains("03-06,27 Ramadan 1448,Dining,18:10"))
      .map(line => "{line.cut_last(',').1 else ""}")
    == [13, 15, 16, 17, 18, 19, 20, 22, 23, 24, 25].map(n => "Server {n}")
      + List.filled(4, "Unfilled")

  // Each row of a plan begins with its times and its service, and ends in its staff.
  var planned = List<Text>()
  tab.type("Date", "2027-02-28")
  for _ in 0..7 {
    for row in tab.texts(css("#staffing tbody tr")) {
      cells = row.words().list()
      staff = cells[cells.size - 2].to_int() else panic("the staff are a number")
      planned.append(List.filled(staff, "{tab.value("Date")} {cells[1]} {cells[0]}"))
    }

    tab.click("The day after")
  }

  for lines in [full, few] {
    expect lines.map(line => line.split(',').list()).map(it => "{it[0]} {it[2]} {it[3]}") == planned
  }
}

test "the shifts that are short are listed in time order, and by how many" {
  set_time_limit(240s)
  tab = open_page()
  wait_for_roster(tab)
  expect tab.is_visible("No shift is short.")
  tab.type("To hand: servers", "25")
  short = tab.texts(css(".short-shifts tbody tr"))
  expect short.map(row => row.words().list()[4..].join(" "))
    == [3, 4, 3, 4, 3, 1, 6, 4].map(count => count.with_noun("server", "servers"))
  expect short[5] == "Fri 5 Mar 03:30–04:45 1 server"
  expect short[7] == "Sat 6 Mar 18:10–18:55 4 servers"

  for worker in ["marshals", "servers", "attendants"] { tab.type("To hand: {worker}", "0") }
  expect tab.count(css(".short-shifts tbody tr")) == 7 * 17
  tab.resize(320, 800)
  expect not tab.overflows_horizontally(css("html"))
  tab.resize(360, 800)
  expect not tab.overflows_horizontally(css(".short-shifts"))
}

test "more guests on a Sunday don't call in someone who worked on Saturday night" {
  set_time_limit(240s)
  tab = open_page()
  go_to_week_of(tab, "2027-10-09")
  late = starting(places(tab), "2027-10-09", "18:00", "24:00")
  tab.click("The day after")
  tab.type("Guests that night", "240")
  wait_for_roster(tab)
  early = starting(places(tab), "2027-10-10", "00:00", "06:00")
  expect late.size > 5 and early.size > 5 and not early.has("Unfilled")
  expect early.filter(person => late.has(person)) == []
  expect tab.has_text(css("#roster"), "still resting")
  tab.type("Guests that night", "")
  expect heading(tab).starts_with("Sun 10 Oct")
    and not tab.has_text(css("#roster"), "still resting")
}

// Returns what the shortest duty must leave alone.
fn all_but_the_hours(tab: BrowserTab) -> List<Text> {
  plan = tab.texts(css("#staffing"))
  plan + people_needed(tab) + tab.texts(css(".short-shifts tr")) + places(tab)
}

test "the shortest duty changes neither the plan, nor who takes each place" {
  set_time_limit(240s)
  tab = open_page()
  go_to_week_of(tab, "2027-10-12")
  for to_hand in ["", "6"] {
    tab.type("To hand: servers", to_hand)
    tab.type("Shortest duty", "0")
    before = all_but_the_hours(tab)
    for shortest in ["2", "4"] {
      tab.type("Shortest duty", shortest)
      expect people_needed(tab) == ["11 marshals", "11 servers", "7 attendants"]
      expect all_but_the_hours(tab) == before
    }
  }
}

test "who starts a Sunday whose guests are typed goes by the longest duty" {
  set_time_limit(240s)
  tab = open_page()
  tab.type("Date", "2027-10-10")
  tab.type("Guests that night", "240")
  wait_for_roster(tab)
  for (longest, numbers) in [("8", [2, 3, 5, 7]), ("6", [2, 3, 4, 7]), ("12", [2, 3, 7, 10])] {
    tab.type("Longest duty", longest)
    expect starting(places(tab), "2027-10-10", "04:00–04:45", "04:01")
      == numbers.map(n => "Marshal {n}")
  }
}

test "more guests on a Sunday don't call in someone who is resting from Saturday's standby" {
  set_time_limit(240s)
  tab = open_page()
  tab.type("Date", "2027-05-30")
  tab.type("Guests that night", "240")
  wait_for_roster(tab)
  before = starting(places(tab), "2027-05-30", "04:45", "04:46")
  tab.type("Shortest duty", "4")
  after = starting(places(tab), "2027-05-30", "04:45", "04:46")
  expect before.has("Server 6") and not after.has("Server 6")
  expect after.size == before.size and not after.has("Unfilled")
}
