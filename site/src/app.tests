import test_tabs { css }
import ./views/driving { brush_nine_to_ten, brush_title, open_page }

with test_tabs

test "the page fits a phone" {
  set_time_limit(120s)
  tab = open_page()
  brush_nine_to_ten(tab)
  tab.resize(360, 800)
  for alignment in ["Clock time", "Prayer time", "Isha"] {
    tab.click(alignment)
    expect not tab.overflows_horizontally(css("html"))
  }
}

test "the keys that work a field belong to it, and elsewhere Escape clears the brush" {
  set_time_limit(120s)
  tab = open_page()
  brush_nine_to_ten(tab)
  fields: List<Text> = [
    css("#days input"),
    "Rows per page",
    "Date",
    "Guests that night",
    "To hand: marshals",
    "To hand: servers",
    "To hand: attendants",
    "Longest duty",
    "Shortest duty",
  ]

  // The other two are the lists that sort the tables, which only show on a phone.
  expect tab.count(css("input:not([type=range]), select, textarea")) == fields.size + 2
  for field in fields {
    for key in ["escape", "backspace", "delete", "left", "right"] {
      tab.press_in(field, key)
      expect brush_title(tab) == "09:00–10:00"
    }
  }

  for control in ["End of the brush", "Floor 1"] {
    brush_nine_to_ten(tab)
    tab.press_in(control, "escape")
    expect brush_title(tab) == "The whole day"
  }
}

test "random use doesn't make the page panic" {
  set_time_limit(240s)
  tab = open_page()
  tab.run_random_steps(40)
  expect tab.is_visible("Two Clocks")
}
