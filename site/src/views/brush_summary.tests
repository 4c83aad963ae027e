import test_tabs { css }
import ../invented/logbook
import ./by_hand
import ./driving { brush_nine_to_ten, brush_title, chart, open_page, point_at_minute, x_of }

with test_tabs

test "a brush holds the same records when the alignment changes" {
  set_time_limit(120s)
  days = logbook.recorded_days()
  count = by_hand.count(days, (_, record) => 540 <= record.minute < 600)
  figures = [count.with_commas(), by_hand.per_hundred(count, by_hand.guests(days))]

  tab = open_page()
  brush_nine_to_ten(tab)
  expect brush_title(tab) == "09:00–10:00" and tab.texts(css(".summary dd")) == figures
  band = tab.bounding_box(css(".band"))
  expect (band.x - tab.bounding_box(chart()).x).is_near(x_of(tab, 540), 1.0)
  expect band.width.is_near(x_of(tab, 60), 1.0)
  lit = by_hand.points(tab.attribute(css(".lit.laundry"), "d")).filter(point => point.1 < 0.0)
  expect lit.size == 12 and lit.all(point => 540.0 < point.0 * 1.44 < 600.0)

  tab.click("Prayer time")
  expect tab.texts(css(".summary dd")) == figures and tab.count(css(".band")) == 0
  tab.click("Clear the brush")
  expect brush_title(tab) == "The whole day"
}

test "a click picks a peak, which is counted by each day's own timetable" {
  set_time_limit(120s)
  days = logbook.recorded_days()
  tab = open_page()
  tab.click("Fajr")

  // Fajr's axis runs from −345 to +1190, and this is half an hour before the prayer.
  tab.point_at(chart(), tab.bounding_box(chart()).width * 315.0 / 1535.0, 80.0)
  tab.pointer_down()
  tab.pointer_up()
  expect brush_title(tab) == "45–15 min before Fajr"
  expect tab.is_visible("Starts between 03:25 and 04:56 by the clock.")
  count = by_hand.count(days, (day, record) => -45 <= Int(record.minute) - day.timetable.fajr < -15)
  expect tab.texts(css(".summary dd"))[0] == count.with_commas()
}

test "a brush has no start on the days that it misses" {
  set_time_limit(120s)
  tab = open_page()
  tab.click("20–45 min after Isha")
  tab.type("End of the brush", "290")
  tab.type("Start of the brush", "270")

  // Isha is from 19:08 on, and past 19:29 the brush would start on the next day.
  expect tab.texts(css(".drift")) == ["Starts between 23:38 and 23:59 by the clock."]

  // Isha is after 20:00 all through Ramadan.
  tab.click("Ramadan")
  expect tab.texts(css(".drift")) == ["None of these days has those minutes."]
}

test "the slider follows the brush and moves its edges, but can't empty it" {
  set_time_limit(120s)
  tab = open_page()
  brush_nine_to_ten(tab)
  tab.press_in("End of the brush", "right")
  expect brush_title(tab) == "09:00–10:05"
  tab.type("Start of the brush", "600")
  tab.press_in("Start of the brush", "right")
  expect brush_title(tab) == "10:00–10:05" and tab.value("Start of the brush") == "600"
  brush_nine_to_ten(tab)
  expect tab.value("Start of the brush") == "540" and tab.value("End of the brush") == "600"
}

test "a drag that's interrupted puts back the brush from before" {
  set_time_limit(120s)
  tab = open_page()
  brush_nine_to_ten(tab)
  point_at_minute(tab, 1202)
  tab.pointer_down()
  point_at_minute(tab, 1500)
  expect brush_title(tab) == "20:00–00:00"
  tab.press("escape")
  point_at_minute(tab, 1300)
  tab.pointer_up()
  expect brush_title(tab) == "09:00–10:00"

  tab.finger_down(chart(), x_of(tab, 177), 80.0)
  tab.finger_move(chart(), x_of(tab, 122), 80.0)
  tab.finger_down(chart(), x_of(tab, 900), 80.0, finger: 2)
  tab.finger_up(finger: 2)
  expect brush_title(tab) == "02:00–03:00"
  tab.cancel_touch()
  expect brush_title(tab) == "09:00–10:00"

  tab.press("escape")
  expect brush_title(tab) == "The whole day"
}
