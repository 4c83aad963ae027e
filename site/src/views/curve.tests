import test_tabs { BrowserTab, css }
import ../invented/logbook
import ../rules/hotel { Day, Record }
import ./by_hand { keep }
import ./driving { brush_nine_to_ten, brush_title, chart, drawn_rates, open_page }

with test_tabs

// In prayer time, the axis has this many columns, and this one is 95 to 100 minutes after Dhuhr.
const prayer_columns = 336
const late_lunch = 187

// Returns the columns whose middles are under hatching.
fn hatched(tab: BrowserTab, column_count: Int) -> List<Int> {
  if tab.count(css(".hatch")) == 0 { return [] }
  (curve, boxes) = (tab.bounding_box(css(".curve svg")), tab.bounding_boxes(css(".hatch")))
  List.filled_by(column_count, i => i).filter(i => {
    middle = curve.x + curve.width * (F64(i) + 0.5) / F64(column_count)
    boxes.any(box => box.x < middle < box.x + box.width)
  })
}

test "prayer time shows no lull in the middle of lunch" {
  set_time_limit(120s)
  tab = open_page()
  for button in ["Dining", "Prayer time"] { tab.click(button) }
  lunch = drawn_rates(tab, ".layer", prayer_columns)[late_lunch..late_lunch + 4]
  expect lunch.map(rate => rate.to_fixed(1)) == ["11.2", "0.0", "0.0", "11.0"]
  expect hatched(tab, prayer_columns).filter(i => (i - late_lunch).abs() < 10)
    == [late_lunch + 1, late_lunch + 2]
  expect tab.texts(css(".finding strong"))[0] == "36.4"
  expect tab.texts(css(".tally")) == ["75,403 records on 1,063 days"]
}

test "a stray record in a thin column sets no peak and no scale, but can be brushed" {
  set_time_limit(120s)
  tab = open_page()
  for button in ["Dining", "Hajj", "Wednesday", "Floor 7"] { tab.click(button) }
  expect tab.texts(css(".finding strong"))[1] == "40.1"
  tab.click("Prayer time")
  expect tab.texts(css(".finding strong"))[0] == "40.1"
  expect tab.texts(css(".level")) == ["10", "20", "30", "40"]
  expect tab.texts(css(".tally")) == ["241 records on 25 days"]

  // The record would make a rate of 375.
  stray = late_lunch + 2
  expect hatched(tab, prayer_columns).has(stray)
  width = tab.bounding_box(chart()).width / F64(prayer_columns)
  tab.point_at(chart(), width * (F64(stray) + 0.5), 80.0)
  tab.pointer_down()
  tab.point_at(chart(), width * (F64(stray) - 5.0), 80.0)
  tab.pointer_up()
  expect brush_title(tab) == "105–100 min before Asr"
  brushed = by_hand.count(
    logbook.recorded_days().filter(day => day.season() == :hajj and day.date.weekday() == 3),
    (day, it) => it.service == :dining
      and it.floor == 7
      and -105 <= Int(it.minute) - day.timetable.asr < -100,
  )
  expect brushed > 0 and tab.texts(css(".summary dd"))[0] == "{brushed}"
  expect drawn_rates(tab, ".lit", prayer_columns)[stray] == 0.0
}

test "the curve stays level as far as the hatching, which is as tall as the chart" {
  set_time_limit(120s)
  tab = open_page()
  for button in ["Dining", "Prayer time"] { tab.click(button) }
  curve = tab.bounding_box(css(".curve svg"))
  expect tab.bounding_boxes(css(".hatch"))
    .all(box => box.y == curve.y and box.height == curve.height)

  // These are the corners from the middle of lunch's last column to the middle of its next.
  corners = by_hand.points(tab.attribute(css(".layer"), "d"))
    .map(((x, y)) => ((x * F64(prayer_columns) / 1000.0 - F64(late_lunch)).round_to(1), -y))
    .filter(((across, _)) => 0.0 < across < 4.0)
  (before, after) = (corners[0].1, corners[corners.size - 1].1)
  expect before > 0.0 and after > 0.0
  expect corners == [
    (0.5, before),
    (1.0, before),
    (1.0, 0.0),
    (1.5, 0.0),
    (2.5, 0.0),
    (3.0, 0.0),
    (3.0, after),
    (3.5, after),
  ]
}

// Returns a record's lane and its minutes there, once this button has been pressed.
fn place(button: Str, day: Day, record: Record) -> (Int, Int) {
  times = day.timetable
  origin = match button {
    "Prayer time" => return by_hand.from_nearest(day, record)
    "Clock time" => 0
    "Fajr" => times.fajr
    "Dhuhr" => times.dhuhr
    "Asr" => times.asr
    "Maghrib" => times.maghrib
    else => times.isha
  }

  (0, Int(record.minute) - origin)
}

test "by every alignment, each column has the rate of the days that have its minutes, or is hatched" {
  set_time_limit(240s)
  all = logbook.recorded_days()

  // Floor 8 is closed on some of these days, and the brush is about halfway from Fajr to Dhuhr.
  floors = [2, 8]
  shown = keep(all.filter(day => day.date.weekday() == 1), (_, it) => floors.has(it.floor))
  brushed = keep(shown, (_, it) => 540 <= it.minute < 600)
  tab = open_page()
  for bar in ["Monday", "Floor 2", "Floor 8"] { tab.click(bar) }
  brush_nine_to_ten(tab)
  for button in ["Clock time", "Prayer time", "Fajr", "Dhuhr", "Asr", "Maghrib", "Isha"] {
    tab.click(button)
    columns = by_hand.guest_minutes(all, (day, it) => place(button, day, it)).keys().sorted()
    for (path, days) in [(".layer.laundry", shown), (".lit.laundry", brushed)] {
      rates = by_hand.column_rates(days, (day, it) => place(button, day, it), floors)
      for i, drawn in drawn_rates(tab, path, columns.size) {
        expect drawn.is_near(rates.get(columns[i]) else 0.0, 0.05)
      }

      expect hatched(tab, columns.size).map(i => columns[i])
        == columns.filter(it => not rates.has(it))
    }
  }
}
