import test_tabs { BrowserTab, css, open_tab, wait }
import ../invented/logbook
import ./by_hand
import ./driving { brush_nine_to_ten, open_page }

with test_tabs

// The average opacity down the picture, at this share of its width.
fn brightness(tab: BrowserTab, across: F64) -> Int {
  box = tab.bounding_box(css("#specks"))
  List
      .filled_by(
        20,
        i => tab.color_at(css("#specks"), across * box.width, (F64(i) + 0.5) * box.height / 20.0).a,
      )
      .sum()
    / 20
}

test "the rush after Fajr lines up, even if the alignment is changed in mid-glide" {
  set_time_limit(120s)
  tab = open_tab("/")
  tab.set_frame_rate(5)
  tab.click("Isha")
  wait(500ms)
  tab.click("Fajr")
  wait(2s)

  // Fajr is from 04:10 to 05:41, so its axis runs from −345 to +1190.
  expect brightness(tab, (345.0 + 35.0) / 1535.0) > 150
  expect brightness(tab, 345.0 / 1535.0) < 30
}

test "a prayer's line follows each day's timetable, and is straight in prayer time" {
  set_time_limit(120s)
  tab = open_tab("/")
  line = by_hand.points(tab.attribute(css(".line.maghrib"), "d"))
  for i, day in logbook.recorded_days() {
    expect (line[i].0 * 1.44).is_near(F64(day.timetable.maghrib), 0.1)
  }

  tab.click("Prayer time")
  straight = by_hand.points(tab.attribute(css(".line.maghrib"), "d"))
  expect straight.size == 1063 and straight.all(point => point.0 == straight[0].0)
}

test "every record is drawn, by every alignment" {
  set_time_limit(120s)
  total = by_hand.count(logbook.recorded_days(), (_, _) => true)
  tab = open_tab("/")
  for alignment in ["Prayer time", "Fajr", "Dhuhr", "Asr", "Maghrib", "Isha", "Clock time"] {
    tab.click(alignment)
    expect tab.texts(css(".tally")) == ["{total.with_commas()} records on 1,063 days"]
  }
}

test "a filter in mid-glide paints just its own records" {
  set_time_limit(120s)
  tab = open_tab("/")
  tab.set_frame_rate(5)
  tab.click("Fajr")
  wait(500ms)
  tab.click("Dining")
  wait(2s)
  expect brightness(tab, (345.0 + 62.0) / 1535.0) > 50
  expect brightness(tab, (345.0 - 30.0) / 1535.0) < 5
}

test "the picture allows for a chosen floor's guests, and dims what's outside the brush" {
  set_time_limit(120s)
  tab = open_page()
  tab.click("Fajr")
  rush = (345.0 + 35.0) / 1535.0
  whole_hotel = brightness(tab, rush)

  // One floor's specks are sparser, but each is eight times as bright.
  tab.click("Floor 5")
  expect brightness(tab, rush) > whole_hotel / 2
  tab.click("Floor 5")
  tab.click("Clock time")
  tour_buses = brightness(tab, 595.0 / 1440.0)
  laundry = brightness(tab, 1005.0 / 1440.0)
  brush_nine_to_ten(tab)
  expect brightness(tab, 595.0 / 1440.0) == tour_buses
  expect 0 < brightness(tab, 1005.0 / 1440.0) < laundry / 2
}

test "each year, Ramadan and Hajj is named beside its first day that's shown" {
  set_time_limit(120s)
  tab = open_page()
  expect tab.texts(css(".landmark"))
    == ["1445", "Ramadan", "Hajj", "1446", "Ramadan", "Hajj", "1447", "Ramadan", "Hajj"]

  // The three Ramadans had 30, 29 and 30 days.
  tab.click("Ramadan")
  expect tab.texts(css(".landmark")) == ["1445", "1446", "1447"]
  style = tab.attribute(css(".landmark", text: "1447"), "style") else ""
  top = style.cut(':').1?.cut('%').0.trim().to_float() else panic("it's placed by a percentage")
  expect top.is_near(100.0 * 59.0 / 89.0, 0.01)
}

test "on a phone, the first year's label is clear of the night's specks" {
  set_time_limit(120s)
  tab = open_page()
  tab.resize(390, 800)
  expect not tab.bounding_box(css(".landmark", text: "1445"))
    .overlaps(tab.bounding_box(css("#specks")))
}

test "at any width, each year's and season's label is on the card, and beside the specks" {
  set_time_limit(120s)
  tab = open_page()
  for width in [320, 390, 700, 720, 1280] {
    tab.resize(width, 800)
    (card, specks) = (tab.bounding_box(css(".stage")), tab.bounding_box(css("#specks")))
    expect not tab.overflows_horizontally(css(".landmark"))
    for label in tab.bounding_boxes(css(".landmark")) {
      expect card.x <= label.x and label.x + label.width <= specks.x
    }
  }
}
