import test_tabs { css }
import ../invented/logbook
import ./by_hand
import ./driving { brush_nine_to_ten, open_page }

with test_tabs

test "one Islamic date is read in each year, on its different civil dates" {
  set_time_limit(120s)
  firsts =
    logbook.recorded_days().filter(it => it.islamic.month == :ramadan and it.islamic.day == 1)
  tab = open_page()
  tab.point_at(css("#year-1446 svg"), 240.5, -50.0)
  expect tab.texts(css(".years h3")) == ["1 Ramadan"]
  for i, civil in ["Mon 11 Mar 2024", "Sat 1 Mar 2025", "Wed 18 Feb 2026"] {
    guests = by_hand.guests(firsts[i..=i])
    expect tab.texts(css(".reading"))[i]
      == "{by_hand.per_hundred(firsts[i].records.size, guests)} per 100 guests {civil} · {guests} guests"
  }

  tab.type("Islamic date", "269")
  tab.click("Tuesday")
  expect tab.texts(css(".reading small"))[1..]
    == ["That month had 29 days.", "The filters leave this day out."]
}

test "a closed floor has no rate" {
  set_time_limit(120s)
  tab = open_page()
  tab.click("Floor 8")
  tab.type("Islamic date", "40")
  expect tab.texts(css(".reading b")) == ["–", "–", "–"]
}

test "each day's bar is at its Islamic date, and as tall as its rate in the brush" {
  set_time_limit(120s)
  days = logbook.recorded_days()
  by_day = days.map(
    day => F64(day.records.count(it => 540 <= it.minute < 600)) / F64(by_hand.guests([day]))
  )
  top = by_day.max() else 0.0
  tab = open_page()
  brush_nine_to_ten(tab)
  drawn = [1445, 1446, 1447].flat_map(
    year => by_hand.points(tab.attribute(css("#year-{year} .bars"), "d"))
  )
  expect drawn.size == 2 * days.size
  for i, day in days {
    expect drawn[2 * i].0 == F64(30 * Int(day.islamic.month) + day.islamic.day) - 0.5
    expect drawn[2 * i + 1].1.is_near(-100.0 * by_day[i] / top, 0.06)
  }
}
