import random
import test_tabs { BrowserTab, css }
import ../invented/logbook
import ../rules/hotel { Day }
import ../words
import ./by_hand
import ./driving { brush_nine_to_ten, brush_title, open_page }

with test_tabs

test "the table has the days with a record in the brush, the highest rate first" {
  set_time_limit(120s)
  var rows = List<(Int, Int)>()
  for day in logbook.recorded_days() {
    count = day.records.count(it => 540 <= it.minute < 600 and it.floor == 3)
    if day.islamic.month == :ramadan and count > 0 { rows.push((count, day.guests[2])) }
  }

  rows.sort_by(((count, guests)) => -100_000 * count / guests)
  tab = open_page()
  brush_nine_to_ten(tab)
  for bar in ["Ramadan", "Floor 3"] { tab.click(bar) }
  shown = tab.texts(css("#days tbody tr"))
  expect shown.size == min(10, rows.size) and tab.has_text(css("#days"), "of {rows.size}")
  for i, row in shown {
    (count, guests) = rows[i]
    expect row.contains("Ramadan")
      and row.ends_with("09:00–10:00 {guests} {count} {by_hand.per_hundred(count, guests)}")
  }
}

test "a prayer's brush is given by each day's own clock" {
  set_time_limit(120s)
  tab = open_page()
  tab.click("Ramadan")
  tab.click("5 min before Maghrib to 25 after")
  tab.type(css("#days input"), "2025-03-01")

  // Maghrib was at 18:24 that day.
  expect tab.texts(css("#days tbody td"))[..3]
    == ["1 Ramadan 1446", "Sat 1 Mar 2025", "18:19–18:49"]
}

test "a brush that reaches past midnight is given only the hours that it counts" {
  set_time_limit(120s)
  tab = open_page()
  tab.click("45–15 min before Fajr")
  tab.type("Start of the brush", "-300")
  tab.type(css("#days input"), "2025-06-21")

  // Fajr was at 04:11 that day, and is at 05:41 at the latest.
  expect tab.texts(css("#days tbody td"))[2] == "00:00–03:56"
  expect tab.texts(css(".drift")) == ["Starts between 00:00 and 00:41 by the clock."]
  tab.type("End of the brush", "1190")
  expect tab.texts(css("#days tbody td"))[2] == "All day"
}

test "Escape empties the search, and leaves the brush" {
  set_time_limit(120s)
  tab = open_page()
  brush_nine_to_ten(tab)
  tab.type(css("#days input"), "Ramadan")
  tab.press_in(css("#days input"), "escape")
  expect tab.value(css("#days input")) == "" and brush_title(tab) == "09:00–10:00"
}

test "a day is found by its civil date, as the table writes it" {
  set_time_limit(120s)
  tab = open_page()
  tab.type(css("#days input"), "Fri 28 Feb 2025")
  expect tab.texts(css("#days tbody td"))[..2] == ["29 Shaban 1446", "Fri 28 Feb 2025"]
}

test "each row that's shown is found by the dates that it shows" {
  set_time_limit(120s)
  tab = open_page()
  rows = tab.texts(css("#days tbody tr"))
  cells = tab.texts(css("#days tbody td")).chunks(6).map(it => it.list())
  expect rows.size == 10
  for i, row in rows {
    for date in cells[i][..2] {
      tab.type(css("#days input"), date)
      expect tab.texts(css("#days tbody tr")).has(row)
    }
  }
}

// Returns the civil dates on the first page, and how many days are listed in all.
fn search(tab: BrowserTab, text: Str) -> (List<Text>, Int) {
  tab.type(css("#days input"), text)
  dates = tab.texts(css("#days tbody td:nth-child(2)"))
  total = tab.texts(css("#days"))[0].cut_text(" of ").1?.cut(' ').0.replace(",", "").to_int()
  (dates, total else dates.size)
}

test "a search for a date lists just that date" {
  set_time_limit(120s)
  tab = open_page()
  for text in ["1 Ramadan 1446", "1 mar 2025", "Sat 1 Mar 2025", "2025-03-01"] {
    expect search(tab, text) == (["Sat 1 Mar 2025"], 1)
  }

  expect search(tab, "9 Dhul Hijjah").1 == 3 and search(tab, "09 Dhul Hijjah").1 == 3
  expect search(tab, "12 Rabi I 1446") == (["Sun 15 Sep 2024"], 1)
  expect search(tab, "Rabi I 1446").1 == 30 and search(tab, "Fri Ramadan").1 == 12
  tab.click("Friday")
  expect search(tab, "1 Ramadan 1446") == ([], 0) and tab.has_text(css("#days"), "No results")
}

// Returns each way to name the day or its month, cut from the dates as the table writes them.
fn names_of(day: Day) -> List<Text> {
  civil = words.date(day.date)
  var names: List<Text> = [civil]
  for whole in [words.islamic_date(day.islamic), civil[4..]] {
    parts = whole.words().list()
    names.extend([whole, parts[1..].join(" "), parts[..parts.size - 1].join(" ")])
  }

  names
}

test "every way to name a date, in every month of either calendar, lists just its days" {
  set_time_limit(240s)
  days = logbook.recorded_days()
  var named = Map<Text, List<Text>>(), rng = random.new(1)
  for day in days {
    for name in names_of(day) { named.get_or_insert(name, []).push(words.date(day.date)) }
  }

  // No month is under 28 days long, so these steps miss none.
  tab = open_page()
  for at in 0..400 by 25 {
    for name in names_of(days[at + rng.below(4)]) {
      wanted = named.get(name) else panic("it names that day")
      (dates, total) = search(tab, [name, name.upper_ascii(), name.lower_ascii()][rng.below(3)])
      expect (name, total) == (name, wanted.size) and dates.all(date => wanted.has(date))
    }
  }
}

test "other searches find each word in any part of a row" {
  set_time_limit(120s)
  rows = logbook.recorded_days()
    .map(day => "{words.islamic_date(day.islamic)} {words.date(day.date)} {day.date}")
  tab = open_page()
  others: List<Text> = [
    "Rabi I", "Mar", "1446 Ramadan", "1 Ram 1446", "46 Ramadan", "Ramadan 144", "Ramadan 2025",
    "1 Mar 1446", "Sat 1 Mar", "Sat Mar 2025", "Sat 1 Ramadan 1446", "1 1 Mar",
  ]
  for text in others {
    wanted =
      rows.count(row => text.words().all(word => row.lower_ascii().contains(word.lower_ascii())))
    expect wanted > 0 and (text, search(tab, text).1) == (text, wanted)
  }
}

test "a search for a date follows the brush and the filters" {
  set_time_limit(120s)
  tab = open_page()
  brush_nine_to_ten(tab)
  for bar in ["Laundry", "Floor 3"] { tab.click(bar) }
  expect search(tab, "1 Muharram") == ([], 0)
  expect search(tab, "1 Rajab") == (["Wed 1 Jan 2025"], 1)
  expect tab.texts(css("#days tbody td"))[3..] == ["18", "1", "5.6"]
  tab.click("Clear the brush")
  expect tab.texts(css("#days tbody td:nth-child(1)"))
    == ["1 Rajab 1446", "1 Rajab 1447", "1 Rajab 1445"]
}

fn first_and_last(tab: BrowserTab) -> (Text, Text) {
  dates = tab.texts(css("#days tbody td:nth-child(2)"))
  (dates[0], dates[dates.size - 1])
}

test "a month's days sort and page, and the next search keeps the order" {
  set_time_limit(120s)
  tab = open_page()
  tab.type(css("#days input"), "Rabi I 1446")
  tab.click("Civil date")
  expect first_and_last(tab) == ("Wed 4 Sep 2024", "Fri 13 Sep 2024")
  tab.click("Next page")
  expect first_and_last(tab) == ("Sat 14 Sep 2024", "Mon 23 Sep 2024")
  expect tab.value(css("#days input")) == "Rabi I 1446"
  expect search(tab, "1 Mar 2025") == (["Sat 1 Mar 2025"], 1)
  expect search(tab, "").1 == 1063 and first_and_last(tab).0 == "Wed 19 Jul 2023"
}

test "a date that never was lists nothing, until its search is cleared" {
  set_time_limit(120s)
  tab = open_page()
  expect search(tab, "Saturday 1 Mar 2025") == (["Sat 1 Mar 2025"], 1)
  tab.press_in(css("#days input"), "escape")
  expect tab.value(css("#days input")) == "" and tab.has_text(css("#days"), "of 1,063")
  expect search(tab, "30 Ramadan 1446") == ([], 0)
  tab.click("Clear filters")
  expect tab.value(css("#days input")) == "" and tab.has_text(css("#days"), "of 1,063")
  expect tab.is_focused(css("#days input"))
}
