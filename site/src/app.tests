import test_tabs { css }
import ./views/driving { brush_nine_to_ten, brush_title, open_page }
import ./views/reading_roster { go_to_week_of, people_needed, roster_totals }

with test_tabs

test "the example in README.md shows the figures that it gives" {
  set_time_limit(240s)
  tab = open_page()
  expect tab.texts(css(".finding strong"))[0] == "22.9"
  tab.click("Prayer time")
  expect tab.texts(css(".finding strong"))[0] == "44.8"

  tab.click("Ramadan")
  expect tab.texts(css(".card.dining .verdict")) == ["Follows the prayers"]
  tab.click("5 min before Maghrib to 25 after")
  expect tab.texts(css(".summary dd"))[0] == "3,824"

  go_to_week_of(tab, "2027-03-01")
  shifts = tab.texts(css("#staffing tbody tr"))
  expect tab.texts(css("#staffing dd"))[0] == "236" and shifts.size == 17
  expect shifts.has(
    "18:05–18:50 Dining 5 min before Maghrib to 25 after 47 tables 36 tables 15 servers"
  )

  expect people_needed(tab) == ["24 marshals", "33 servers", "11 attendants"]
  tab.type("To hand: servers", "25")
  expect roster_totals(tab).map(it => it.unfilled) == [0, 28, 0]
  expect tab.count(css(".short-shifts tbody tr")) == 8
}

test "the page fits a phone" {
  set_time_limit(120s)
  tab = open_page()
  brush_nine_to_ten(tab)
  tab.resize(360, 800)
  for alignment in ["Clock time", "Prayer time", "Isha"] {
    tab.click(alignment)
    expect not tab.overflows_horizontally(css("html"))
  }
}

test "the keys that work a field belong to it, and elsewhere Escape clears the brush" {
  set_time_limit(120s)
  tab = open_page()
  brush_nine_to_ten(tab)
  fields: List<Text> = [
    css("#days input"),
    "Rows per page",
    "Date",
    "Guests that night",
    "To hand: marshals",
    "To hand: servers",
    "To hand: attendants",
    "Longest duty",
    "Shortest duty",
  ]

  // The other two are the lists that sort the tables, which only show on a phone.
  expect tab.count(css("input:not([type=range]), select, textarea")) == fields.size + 2
  for field in fields {
    for key in ["escape", "backspace", "delete", "left", "right"] {
      tab.press_in(field, key)
      expect brush_title(tab) == "09:00–10:00"
    }
  }

  for control in ["End of the brush", "Floor 1"] {
    brush_nine_to_ten(tab)
    tab.press_in(control, "escape")
    expect brush_title(tab) == "The whole day"
  }
}

test "random use doesn't make the page panic" {
  set_time_limit(240s)
  tab = open_page()
  tab.run_random_steps(40)
  expect tab.is_visible("Two Clocks")
}
