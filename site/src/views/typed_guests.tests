// Guests that are typed for several dates, and the rosters that follow from them.
import test_tabs { BrowserTab }
import ./driving { open_page, places, starting, wait_for_roster }

with test_tabs

fn type_guests(tab: BrowserTab, date: Str, guests: Str) {
  tab.type("Date", date)
  tab.type("Guests that night", guests)
}

// Returns the numbers of those who take the shift with these times, in the week that's shown.
fn crew(tab: BrowserTab, worker: Str, date: Str, times: Str) -> List<Int> {
  wait_for_roster(tab)
  starting(places(tab), date, times, "{times}.")
    .filter_map(person => person.strip_prefix("{worker} ")?.to_int())
}

test "a full Sunday passes over a marshal who worked late on a full Saturday" {
  set_time_limit(240s)
  tab = open_page()
  type_guests(tab, "2027-08-14", "240")
  wait_for_roster(tab)
  expect starting(places(tab), "2027-08-14", "19:00", "24:00").has("Marshal 9")
  tab.click("The day after")
  tab.type("Guests that night", "240")
  expect crew(tab, "Marshal", "2027-08-15", "03:40–04:25") == [2, 3, 6, 7]
}
