import test_tabs { css }
import ./views/driving { brush_nine_to_ten, open_page }

with test_tabs

test "the page fits a phone" {
  set_time_limit(120s)
  tab = open_page()
  brush_nine_to_ten(tab)
  tab.resize(360, 800)
  for alignment in ["Clock time", "Prayer time", "Isha"] {
    tab.click(alignment)
    expect not tab.overflows_horizontally(css("html"))
  }
}

test "random use doesn't make the page panic" {
  set_time_limit(240s)
  tab = open_page()
  tab.run_random_steps(40)
  expect tab.is_visible("Two Clocks")
}
