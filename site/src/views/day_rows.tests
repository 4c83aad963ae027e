import test_tabs { BrowserTab, css, open_tab, wait }
import ../invented/logbook
import ./by_hand

with test_tabs

// The average opacity down the picture, at this share of its width.
fn brightness(tab: BrowserTab, across: F64) -> Int {
  box = tab.bounding_box(css("#specks"))
  List
      .filled_by(
        20,
        i => tab.color_at(css("#specks"), across * box.width, (F64(i) + 0.5) * box.height / 20.0).a,
      )
      .sum()
    / 20
}

test "the rush after Fajr lines up, even if the alignment is changed in mid-glide" {
  set_time_limit(120s)
  tab = open_tab("/")
  tab.set_frame_rate(5)
  tab.click("Isha")
  wait(500ms)
  tab.click("Fajr")
  wait(2s)

  // Fajr is from 04:10 to 05:41, so its axis runs from −345 to +1190.
  expect brightness(tab, (345.0 + 35.0) / 1535.0) > 150
  expect brightness(tab, 345.0 / 1535.0) < 30
}

test "a prayer's line follows each day's timetable, and is straight in prayer time" {
  set_time_limit(120s)
  tab = open_tab("/")
  line = by_hand.points(tab.attribute(css(".line.maghrib"), "d"))
  for i, day in logbook.recorded_days() {
    expect (line[i].0 * 1.44).is_near(F64(day.timetable.maghrib), 0.1)
  }

  tab.click("Prayer time")
  straight = by_hand.points(tab.attribute(css(".line.maghrib"), "d"))
  expect straight.size == 1063 and straight.all(point => point.0 == straight[0].0)
}

test "every record is drawn, by every alignment" {
  set_time_limit(120s)
  total = by_hand.count(logbook.recorded_days(), (_, _) => true)
  tab = open_tab("/")
  for alignment in ["Prayer time", "Fajr", "Dhuhr", "Asr", "Maghrib", "Isha", "Clock time"] {
    tab.click(alignment)
    expect tab.texts(css(".tally")) == ["{total.with_commas()} records on 1,063 days"]
  }
}

test "a filter in mid-glide paints just its own records" {
  set_time_limit(120s)
  tab = open_tab("/")
  tab.set_frame_rate(5)
  tab.click("Fajr")
  wait(500ms)
  tab.click("Dining")
  wait(2s)
  expect brightness(tab, (345.0 + 62.0) / 1535.0) > 50
  expect brightness(tab, (345.0 - 30.0) / 1535.0) < 5
}
