import test_tabs { css }
import ./driving { open_page }

with test_tabs

test "the timeline has the date's own prayers, and each shift at its hours" {
  set_time_limit(120s)
  tab = open_page()
  tab.type("Date", "2027-02-08")
  expect tab.texts(css(".timeline .prayer span"))
    == ["Fajr 05:38", "Dhuhr 12:35", "Asr 15:49", "Maghrib 18:14", "Isha 20:14"]

  // Iftar's shift is from 17:55 to 18:40.
  lane = tab.bounding_box(css(".lane.dining"))
  iftar = tab.bounding_boxes(css(".dining .shift"))[1]
  expect (1440.0 * (iftar.x - lane.x) / lane.width).is_near(1075.0, 1.0)
  expect (1440.0 * iftar.width / lane.width).is_near(45.0, 1.0)
  expect tab.texts(css(".dining .shift")).map(staff => "{staff} servers")
    == tab.texts(css("#staffing td", showing: "servers"))
}

test "on a phone, the timeline says that it goes on" {
  set_time_limit(120s)
  tab = open_page()
  tab.resize(390, 800)
  expect tab.has_text(css("#staffing"), "Scroll sideways for the rest of the day")
}

test "at any width, it says so exactly when some of the timeline is out of sight" {
  set_time_limit(120s)
  tab = open_page()
  for width in 320..=1280 by 32 {
    tab.resize(width, 800)
    (frame, day) = (tab.bounding_box(css(".scroller")), tab.bounding_box(css(".timeline")))
    is_cut_off = day.x + day.width > frame.x + frame.width
    expect tab.has_text(css("#staffing"), "Scroll sideways") == is_cut_off
  }
}
