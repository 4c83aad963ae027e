import test_tabs { BrowserTab, css }
import ../invented/logbook
import ../rules/hotel { Day, Service }
import ./by_hand { busiest_share }
import ./driving { brush_title, open_page }

with test_tabs

test "each service's scores come from its own records" {
  set_time_limit(120s)
  days = logbook.recorded_days()
  tab = open_page()
  expect tab.texts(css(".verdict"))
    == ["Follows the prayers", "Follows the prayers", "Follows the clock"]
  for service in Service.all {
    own = days.map(day => Day { ..day, records: day.records.filter(it => it.service == service) })
    expect tab.texts(css(".card.{service.name} .score b")) == [
      busiest_share(own, (_, record) => (0, Int(record.minute))),
      busiest_share(own, by_hand.from_nearest),
    ]
  }
}

const by_the_hour = "By its busiest hour, since three hours were too close to call."

fn card(tab: BrowserTab, service: Str) -> List<Text> {
  tab.texts(css(".card.{service} :is(.verdict, .score b, .window)"))
}

test "where three hours are too close, a card shows the busiest hour if that decides it" {
  set_time_limit(120s)
  tab = open_page()
  tab.click("Ramadan")
  expect card(tab, "dining") == ["Follows the prayers", "74%", "83%", by_the_hour]
  expect card(tab, "laundry") == ["Follows the clock", "60%", "59%", by_the_hour]
  expect card(tab, "elevator") == ["Follows the prayers", "50%", "57%"]
  expect tab.texts(css(".score.won")) == ["Prayer time 57%", "Prayer time 83%", "Clock time 60%"]

  // Here laundry's busiest hour holds 1,402 records by the clock, and 1,401 by the prayers.
  for bar in ["Ramadan", "Quiet months"] { tab.click(bar) }
  expect card(tab, "laundry") == ["Too close to call", "87%", "86%"]
}

test "the busiest hour doesn't name a clock that none of the card's peaks is on" {
  set_time_limit(120s)
  tab = open_page()
  for bar in ["Floor 8", "Ramadan", "Shawwal", "Tuesday", "Saturday"] { tab.click(bar) }
  expect card(tab, "laundry") == ["Too close to call", "76%", "75%"]
  expect tab.count(css(".laundry .peaks button")) == 4 and tab.count(css(".laundry .won")) == 0
  expect card(tab, "dining") == ["Follows the prayers", "48%", "53%", by_the_hour]
  for bar in ["Floor 8", "Floor 5", "Monday"] { tab.click(bar) }
  expect card(tab, "laundry")[0] == "Too close to call"
}

test "picking a peak shows it on the chart, by its own clock" {
  set_time_limit(120s)
  tab = open_page()
  tab.click("Ramadan")
  [suhoor, iftar] = tab.texts(css(".dining .peaks button")) else panic("Ramadan has two meals")
  expect suhoor.ends_with("min before Fajr")

  // Iftar's tables are seated 10 minutes after Maghrib, give or take 15.
  expect iftar == "5 min before Maghrib to 25 after"
  tab.click(suhoor)
  expect brush_title(tab) == suhoor
  expect tab.attribute("Prayer time", "aria-pressed") == "true"
    and tab.attribute("Dining", "aria-pressed") == "true"
  tab.click(tab.texts(css(".laundry .peaks button"))[0])
  expect tab.attribute("Clock time", "aria-pressed") == "true"
    and tab.attribute("Dining", "aria-pressed") == "false"
}

test "in a short season, each peak is still listed on its own clock, in the day's order" {
  set_time_limit(120s)
  tab = open_page()
  for bar in ["Ramadan", "Friday"] { tab.click(bar) }
  anchors = tab.texts(css(".elevator .peaks button")).map(
    label => ["Fajr", "Dhuhr", "Asr", "Maghrib", "Isha"].first_where(it => label.contains(it))
      else "clock"
  )

  // The night vigil is on only four of these twelve Fridays, so it doesn't stand out.
  expect anchors.join(" ") == "Fajr Fajr clock Dhuhr Dhuhr Asr Asr Maghrib Maghrib Isha Isha"
}

test "choosing a weekday or a season doesn't move a rush to the other clock" {
  set_time_limit(120s)
  tab = open_page()
  tab.click("Sunday")
  expect tab.count(css(".laundry .peaks button")) == 4
  expect tab.texts(css(".laundry .peaks .by-prayer")) == []

  // On a Friday, only the tour buses keep the wall clock.
  for bar in ["Sunday", "Friday", "Hajj"] { tab.click(bar) }
  expect tab.texts(css(".elevator .peaks button")).filter(it => it.has(':')) == ["09:40–10:20"]
}

test "a few days on one floor get no verdict" {
  set_time_limit(120s)
  tab = open_page()
  for bar in ["Shawwal", "Friday", "Floor 1"] { tab.click(bar) }
  expect tab.texts(css(".laundry .verdict")) == ["Too few records to tell"]
  expect tab.texts(css(".laundry .lead")) == ["No peak stands out."]
  expect tab.has_text(css("#clocks"), "This covers floor 1, on Fridays of Shawwal.")
}
