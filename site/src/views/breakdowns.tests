import test_tabs { BrowserTab, css }
import ../invented/logbook
import ../rules/hotel { Service }
import ./by_hand { every_floor, keep, rate }
import ./driving { brush_nine_to_ten, open_page }

with test_tabs

test "the bars show what's in the brush, under each other's filters" {
  set_time_limit(120s)
  days = keep(logbook.recorded_days(), (_, it) => 540 <= it.minute < 600)
  tab = open_page()
  brush_nine_to_ten(tab)
  expect tab.texts(css("#services .rate")) == Service.all.map(it => rate(days, [it], every_floor))

  for bar in ["Laundry", "Floor 2", "Floor 8", "Friday"] { tab.click(bar) }
  fridays = days.filter(day => day.date.weekday() == 5)
  expect tab.texts(css(".summary dd"))[1] == rate(fridays, [:laundry], [2, 8])
  expect tab.texts(css("#services .rate")) == Service.all.map(it => rate(fridays, [it], [2, 8]))
  expect tab.texts(css("#floors .rate")) == every_floor.map(it => rate(fridays, [:laundry], [it]))
  expect tab.texts(css("#weekdays .rate")) == [7, 1, 2, 3, 4, 5, 6].map(
    weekday => rate(days.filter(it => it.date.weekday() == weekday), [:laundry], [2, 8])
  )
  months = [(0, 1), (2, 7), (8, 8), (9, 9), (10, 11)]
  expect tab.texts(css("#seasons .rate")) == months.map(
    ((first, last)) => rate(
      fridays.filter(it => first <= Int(it.islamic.month) <= last),
      [:laundry],
      [2, 8],
    )
  )
  expect tab.count(css(".layer")) == 1 and tab.count(css(".layer.laundry")) == 1
}

test "a filter narrows the chart, until it's clicked again or cleared" {
  set_time_limit(120s)
  ramadan = logbook.recorded_days().filter(day => day.islamic.month == :ramadan)
  tab = open_page()
  everything = tab.texts(css(".tally"))
  tab.click("Ramadan")
  expect tab.texts(css(".tally"))
    == ["{by_hand.count(ramadan, (_, _) => true).with_commas()} records on 89 days"]
  expect tab.texts(css(".finding strong"))[1] == by_hand.highest_rate(ramadan, by_hand.from_nearest)
  tab.click("Ramadan")
  expect tab.texts(css(".tally")) == everything
  tab.click("Floor 8")
  expect tab.texts(css(".tally")) != everything
  tab.click("Clear the filters")
  expect tab.texts(css(".tally")) == everything
}

test "a bar's length is its share of the highest rate in its group" {
  set_time_limit(120s)
  days = logbook.recorded_days()
  calls = by_hand.count(days, (_, it) => it.service == :elevator)
  tables = by_hand.count(days, (_, it) => it.service == :dining)
  style = open_page().attribute(css("#services .dining .track"), "style") else ""
  expect style.contains("--size: {by_hand.per_hundred(tables, calls)}%")
}

test "choosing Quiet months doesn't move the bar below it" {
  set_time_limit(120s)
  tab = open_page()
  before = tab.bounding_box("Quiet months").height
  tab.click("Quiet months")
  expect tab.bounding_box("Quiet months").height == before
}

// Returns where each bar is, from the first one, on a desktop and on a phone.
fn layouts(tab: BrowserTab) -> List<(F64, F64, F64)> {
  var found = List<(F64, F64, F64)>()
  for width in [360, 1280] {
    tab.resize(width, 800)
    expect not tab.overflows_horizontally(css(".bar .label"))
    boxes = tab.bounding_boxes(css(".bar"))
    found.append(boxes.map(box => (box.x - boxes[0].x, box.y - boxes[0].y, box.height)))
  }

  found
}

test "no bar moves or outgrows its label's room when they're chosen" {
  set_time_limit(240s)
  tab = open_page()
  before = layouts(tab)

  // These two leave few days, which makes most of the other clicks quick.
  for bar in ["Shawwal", "Friday"] { tab.click(bar) }
  while tab.count(css(".bar[aria-pressed=false]")) > 0 {
    tab.click(css(".bar", text: tab.texts(css(".bar[aria-pressed=false]"))[0]))
  }

  expect layouts(tab) == before
}
