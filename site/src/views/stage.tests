import test_tabs { BrowserTab, css }
import ../invented/logbook
import ./by_hand { highest_rate }
import ./driving { open_page }

with test_tabs

test "the peak's height is read from the records, by each clock" {
  set_time_limit(120s)
  days = logbook.recorded_days()
  by_clock = highest_rate(days, (_, record) => (0, Int(record.minute)))
  by_prayer = highest_rate(days, by_hand.from_nearest)
  by_asr = highest_rate(days, (day, record) => (0, Int(record.minute) - day.timetable.asr))

  tab = open_page()
  expect tab.texts(css(".finding strong")) == [by_clock, by_prayer]
  tab.click("Prayer time")
  expect tab.texts(css(".finding strong")) == [by_prayer, by_clock]
  expect tab.texts(css(".ruler .prayer")) == ["Fajr", "Dhuhr", "Asr", "Maghrib", "Isha"]
  tab.click("Asr")
  expect tab.texts(css(".finding strong")) == [by_asr, by_clock]
  expect tab.texts(css(".ruler .prayer")) == ["Asr"]
}

test "the caption explains the hatching, whenever there is some" {
  set_time_limit(120s)
  tab = open_page()
  expect tab.texts(css(".finding strong")) == ["22.9", "44.8"]
  expect tab.count(css(".hatch")) == 0 and not tab.has_text(css(".caption"), "Hatching")
  for alignment in ["Prayer time", "Isha"] {
    tab.click(alignment)
    expect tab.count(css(".hatch")) > 0
    expect tab.has_text(css(".caption"), "Hatching marks minutes that only some days have")
  }
}

fn heights(tab: BrowserTab, service: Str) -> List<F64> {
  by_hand.points(tab.attribute(css(".layer.{service}"), "d"))[1..=288].map(point => -point.1)
}

test "each layer of the curve is as thick as its service's records, all through the day" {
  set_time_limit(120s)
  var counts = List.filled(3, List.filled(288, 0.0))
  for day in logbook.recorded_days() {
    for record in day.records { counts[Int(record.service)][record.minute / 5] += 1.0 }
  }

  tab = open_page()
  tops = ["elevator", "dining", "laundry"].map(service => heights(tab, service))
  scale = tops[0][120] / counts[0][120]
  for slot in 0..288 {
    expect tops[0][slot].is_near(scale * counts[0][slot], 0.05)
    expect (tops[1][slot] - tops[0][slot]).is_near(scale * counts[1][slot], 0.05)
    expect (tops[2][slot] - tops[1][slot]).is_near(scale * counts[2][slot], 0.05)
  }
}

test "the curve's top stands at its rate on the scale" {
  set_time_limit(120s)
  tab = open_page()
  rate = tab.texts(css(".finding strong"))[0].to_float() else panic("it's a number")
  curve = tab.bounding_box(css(".curve svg"))
  level = tab.bounding_box(css(".level", text: "20"))
  twenty = (curve.y + curve.height - level.y - level.height) / curve.height
  expect (20.0 * (heights(tab, "laundry").max() else 0.0) / 100.0 / twenty).is_near(rate, 0.2)
}

test "each label on the ruler is over the time that it names" {
  set_time_limit(120s)
  tab = open_page()
  chart = tab.bounding_box(css(".rows"))
  six = tab.bounding_box(css(".ruler span", text: "06:00"))
  expect (six.x + six.width / 2.0).is_near(chart.x + chart.width / 4.0, 1.0)

  tab.click("Prayer time")
  labels = tab.bounding_boxes(css(".ruler .prayer"))
  for i, prayer in ["fajr", "dhuhr", "asr", "maghrib", "isha"] {
    (x, _) = by_hand.points(tab.attribute(css(".line.{prayer}"), "d"))[0]
    expect (labels[i].x + labels[i].width / 2.0).is_near(chart.x + chart.width * x / 1000.0, 1.0)
  }
}
