import test_tabs { BrowserTab, css, role }
import ./driving { open_page }
import ./reading_roster { Figures, go_to_week_of, people_needed, roster_totals, wait_for_roster }

with test_tabs

fn entries(tab: BrowserTab) -> List<Text> {
  labels: List<Text> = [
    "To hand: marshals",
    "To hand: servers",
    "To hand: attendants",
    "Longest duty",
    "Shortest duty",
  ]
  labels.map(label => tab.value(label))
}

test "too few to hand leaves places unfilled, and changes neither the need nor the plan" {
  set_time_limit(240s)
  tab = open_page()
  expect entries(tab) == ["", "", "", "8", "0"]
  wait_for_roster(tab)
  tab.type("To hand: servers", "25")
  expect roster_totals(tab)[..2] == [
    Figures { people: "24 marshals", hours: "557 h 35 min", unfilled: 0 },
    Figures { people: "33 servers", hours: "145 h 5 min", unfilled: 28 },
  ]
  expect tab.is_visible(css("#staffing td", text: "15 servers"))
  tab.type("To hand: servers", "32")
  expect roster_totals(tab)[1].unfilled == 1
  for enough in ["33", "99", " "] {
    tab.type("To hand: servers", enough)
    expect roster_totals(tab)[1]
      == Figures { people: "33 servers", hours: "166 h 0 min", unfilled: 0 }
  }

  tab.type("To hand: attendants", "0")
  expect roster_totals(tab)[2]
    == Figures { people: "11 attendants", hours: "0 h 0 min", unfilled: 64 }
}

test "a longer duty needs fewer people" {
  set_time_limit(240s)
  tab = open_page()
  go_to_week_of(tab, "2027-10-12")
  expect people_needed(tab) == ["11 marshals", "11 servers", "7 attendants"]
  tab.type("Longest duty", "9")
  expect people_needed(tab) == ["10 marshals", "11 servers", "4 attendants"]
}

test "a bad entry gets advice in place of the roster, and the last good ones survive a reload" {
  set_time_limit(240s)
  tab = open_page()
  wait_for_roster(tab)
  tab.type("Longest duty", "9")
  for mistake in ["3", "13", "8.5", ""] {
    tab.type("Longest duty", mistake)
    expect tab.texts(role(:alert)) == ["Enter the longest duty in whole hours, from 4 to 12."]
    expect roster_totals(tab).is_empty() and tab.is_visible("36 tables")
  }

  tab.type("To hand: marshals", "5")
  tab.type("To hand: marshals", "")
  tab.type("To hand: servers", "25")
  tab.reload()
  expect entries(tab) == ["", "25", "", "9", "0"]
  wait_for_roster(tab)
  for mistake in ["100", "-1", "x"] {
    tab.type("To hand: servers", mistake)
    expect tab.has_text(role(:alert), "servers to hand from 0 to 99")
    expect roster_totals(tab).is_empty() and tab.is_visible("36 tables")
  }

  tab.reload()
  expect entries(tab) == ["", "25", "", "9", "0"]
}

test "two tabs keep each other's settings, and saved text that's out of range is ignored" {
  set_time_limit(240s)
  (first, second) = (open_page(), open_page())
  first.type("To hand: marshals", "20")
  second.type("Longest duty", "12")
  expect entries(first) == ["20", "", "", "12", "0"] and entries(second) == entries(first)
  second.close()

  text = first.stored(:local, "roster-settings") else ""
  first.store(:local, "roster-settings", text.replace("12", "13"))
  first.reload()
  expect entries(first) == ["", "", "", "8", "0"]
}

test "a bad shortest duty gets advice, and a good one survives a reload" {
  set_time_limit(240s)
  tab = open_page()
  wait_for_roster(tab)
  tab.type("Shortest duty", "2")
  for mistake in ["5", "-1", "1.5", "x", ""] {
    tab.type("Shortest duty", mistake)
    expect tab.texts(role(:alert)) == ["Enter the shortest duty in whole hours, from 0 to 4."]
    expect roster_totals(tab).is_empty() and tab.is_visible("36 tables")
  }

  tab.reload()
  expect entries(tab) == ["", "", "", "8", "2"]
}

test "settings that were saved before there was a shortest duty still load" {
  set_time_limit(240s)
  tab = open_page()
  tab.store(:local, "roster-settings", `{"to_hand":[["dining",25]],"longest_duty":9}`)
  tab.reload()
  expect entries(tab) == ["", "25", "", "9", "0"]
}
