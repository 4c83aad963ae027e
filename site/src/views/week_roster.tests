import test_tabs { BrowserTab, css }
import ./driving { go_to_week_of, open_page, roster_totals, wait_for_roster }

with test_tabs

const first_of_march: List<Text> = [
  "24 marshals, 557 h 35 min, 0",
  "33 servers, 166 h 0 min, 0",
  "11 attendants, 70 h 50 min, 0",
]

fn heading(tab: BrowserTab) -> Text { tab.texts(css("#roster h3")).join("") }

fn people_needed(tab: BrowserTab) -> List<Text> { roster_totals(tab).map(it => it.cut(',').0) }

test "the plan doesn't wait for the roster, which is the same on every date of its week" {
  set_time_limit(240s)
  tab = open_page()
  expect tab.is_visible("Planning the week's other dates…") and tab.is_visible("36 tables")
  wait_for_roster(tab)
  tab.type("Date", "2027-02-28")
  for _ in 0..7 {
    expect heading(tab) == "Sun 28 Feb 2027 to Sat 6 Mar 2027"
    expect roster_totals(tab) == first_of_march
    tab.click("The day after")
  }

  // The last week's roster doesn't stay up meanwhile.
  expect roster_totals(tab).is_empty()
  wait_for_roster(tab)
  expect heading(tab) == "Sun 7 Mar 2027 to Sat 13 Mar 2027"
  expect people_needed(tab) == ["21 marshals", "30 servers", "11 attendants"]
}

test "typed guests count for the chosen date alone" {
  set_time_limit(240s)
  tab = open_page()
  tab.type("Guests that night", "0")
  wait_for_roster(tab)
  expect roster_totals(tab).map(it => it.split(',').list()[1].trim())
    == ["478 h 35 min", "142 h 15 min", "60 h 25 min"]
  tab.type("Guests that night", "many")
  expect tab.is_visible("There's no roster until there's a plan above.")
  expect roster_totals(tab).is_empty()
  tab.type("Guests that night", "0")
  tab.click("The day after")
  expect roster_totals(tab) == first_of_march
}

test "the almanac's first and last weeks are cut short" {
  set_time_limit(240s)
  tab = open_page()
  go_to_week_of(tab, "2029-05-13")
  expect heading(tab) == "Sun 13 May 2029" and roster_totals(tab)[0] == "9 marshals, 29 h 50 min, 0"
  go_to_week_of(tab, "2023-07-19")
  expect heading(tab) == "Wed 19 Jul 2023 to Sat 22 Jul 2023"
  expect people_needed(tab) == ["8 marshals", "9 servers", "5 attendants"]
}
