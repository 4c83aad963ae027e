// Reads back each part of the page with all four filters and a prayer's brush on at once, so that a
// part which forgets one of them, or obeys one that it shouldn't, shows another figure.
import test_tabs { BrowserTab, css }
import ../invented/logbook
import ../rules/hotel { Day, Record, Service }
import ./by_hand { keep, per_hundred, rate }
import ./driving { brush_title, chart, drawn_rates, open_page }

with test_tabs

// Dining is left out because suhoor is in the brush, and floor 8 is closed on some of these days.
const services: List<Service> = [:elevator, :laundry]
const floors: List<Int> = [2, 8]

fn is_in_season(day: Day) -> Bool { day.islamic.month is :muharram | :safar | :ramadan }

fn is_on_weekday(day: Day) -> Bool { day.date.weekday() is 1 | 5 }

fn is_brushed(day: Day, record: Record) -> Bool {
  -90 <= Int(record.minute) - day.timetable.fajr < -15
}

fn chosen_days() -> List<Day> {
  logbook.recorded_days().filter(day => is_in_season(day) and is_on_weekday(day))
}

fn chosen_records() -> List<Day> {
  keep(chosen_days(), (_, it) => services.has(it.service) and floors.has(it.floor))
}

fn brushed_records() -> List<Day> { keep(chosen_records(), is_brushed) }

fn total(days: [Day]) -> Int { by_hand.count(days, (_, _) => true) }

// Fajr's axis runs from −345 to +1190.
fn point_at_offset(tab: BrowserTab, offset: Int) {
  tab.point_at(chart(), tab.bounding_box(chart()).width * F64(345 + offset) / 1535.0, 80.0)
}

fn choose_all(tab: BrowserTab) {
  for bar in ["Ramadan", "Quiet months", "Friday", "Monday", "Floor 8", "Floor 2"] {
    tab.click(bar)
  }

  for button in ["Laundry", "Elevators", "Fajr"] { tab.click(button) }
  point_at_offset(tab, -88)
  tab.pointer_down()
  point_at_offset(tab, -17)
  tab.pointer_up()
  expect brush_title(tab) == "90–15 min before Fajr"
}

fn open_filtered() -> BrowserTab {
  tab = open_page()
  choose_all(tab)
  tab
}

fn clock(minute: Int) -> Text { "{(minute / 60).zero_pad(2)}:{(minute % 60).zero_pad(2)}" }

// Returns the hourly rate in each five minutes of Fajr's axis.
fn rates_from_fajr(days: [Day]) -> List<F64> {
  rates = by_hand.column_rates(days, (day, it) => (0, Int(it.minute) - day.timetable.fajr), floors)

  // A column with no rate has no curve.
  List.filled_by(1535 / 5, i => rates.get((0, i - 345 / 5)) else 0.0)
}

test "the curve and its peaks are the chosen records over the chosen floors' guests" {
  set_time_limit(120s)
  days = chosen_records()
  tab = open_filtered()
  expect tab.texts(css(".tally")) == ["{total(days).with_commas()} records on {days.size} days"]
  for (layer, shown) in [(".layer", days), (".lit", brushed_records())] {
    expect tab.count(css(layer)) == 2
    calls = keep(shown, (_, it) => it.service == :elevator)
    for (service, stacked) in [("elevator", calls), ("laundry", shown)] {
      drawn = drawn_rates(tab, "{layer}.{service}", 1535 / 5)
      for slot, rate in rates_from_fajr(stacked) { expect drawn[slot].is_near(rate, 0.05) }
    }
  }

  by_fajr = (rates_from_fajr(days).max() else 0.0).to_fixed(1)
  by_clock = by_hand.highest_rate(days, (_, it) => (0, Int(it.minute)), floors)
  expect tab.texts(css(".finding strong")) == [by_fajr, by_clock]
  tab.click("Clock time")
  expect tab.texts(css(".finding strong"))
    == [by_clock, by_hand.highest_rate(days, by_hand.from_nearest, floors)]
}

test "the summary obeys every filter, and each group of bars obeys all but its own" {
  set_time_limit(120s)
  (all, days) = (keep(logbook.recorded_days(), is_brushed), keep(chosen_days(), is_brushed))
  tab = open_filtered()
  expect tab.texts(css(".summary dd"))
    == [total(brushed_records()).with_commas(), rate(days, services, floors)]
  expect tab.texts(css("#services .rate")) == Service.all.map(it => rate(days, [it], floors))
  expect tab.texts(css("#floors .rate")) == List.filled_by(8, i => rate(days, services, [i + 1]))
  expect tab.texts(css("#weekdays .rate")) == [7, 1, 2, 3, 4, 5, 6].map(
    weekday => rate(
      all.filter(it => is_in_season(it) and it.date.weekday() == weekday),
      services,
      floors,
    )
  )
  expect tab.texts(css("#seasons .rate")) == [(0, 1), (2, 7), (8, 8), (9, 9), (10, 11)].map(
    ((first, last)) => rate(
      all.filter(it => is_on_weekday(it) and first <= Int(it.islamic.month) <= last),
      services,
      floors,
    )
  )
}

fn drift(days: [Day]) -> Text {
  starts = days.map(day => Int(day.timetable.fajr) - 90).sorted()
  "Starts between {clock(starts[0])} and {clock(starts[starts.size - 1])} by the clock."
}

test "when the brush starts by the clock is taken from the chosen days alone" {
  set_time_limit(120s)
  all = logbook.recorded_days()
  shown = drift(chosen_days())
  expect shown != drift(all.filter(is_in_season)) and shown != drift(all.filter(is_on_weekday))
  expect open_filtered().texts(css(".drift")) == [shown]
}

test "the table of days has the chosen days, services and floors, in the brush" {
  set_time_limit(120s)
  days = brushed_records()
    .filter(day => not day.records.is_empty())
    .sorted_by(day => -1_000_000 * day.records.size / by_hand.guests([day], floors))
  tab = open_filtered()
  shown = tab.texts(css("#days tbody tr"))
  expect shown.size == 10 and tab.has_text(css("#days"), "of {days.size}")
  for i, row in shown {
    day = days[i]
    (count, guests) = (day.records.size, by_hand.guests([day], floors))
    brush = "{clock(day.timetable.fajr - 90)}–{clock(day.timetable.fajr - 15)}"
    expect row.starts_with("{day.islamic.day} {day.islamic.month.label} {day.islamic.year} ")
    expect row.ends_with("{brush} {guests} {count} {per_hundred(count, guests)}")
  }
}

test "the year strips have the chosen days, services and floors, in the brush" {
  set_time_limit(120s)
  days = brushed_records()
  by_day = days.map(day => F64(day.records.size) / F64(by_hand.guests([day], floors)))
  top = by_day.max() else 0.0
  tab = open_filtered()
  for year in 1445..=1447 {
    drawn = by_hand.points(tab.attribute(css("#year-{year} .bars"), "d"))
    expect drawn.size == 2 * days.count(day => day.islamic.year == year)
    before = days.count(day => day.islamic.year < year)
    for i in 0..drawn.size / 2 {
      date = days[before + i].islamic
      expect drawn[2 * i].0 == F64(30 * Int(date.month) + date.day) - 0.5
      expect drawn[2 * i + 1].1.is_near(-100.0 * by_day[before + i] / top, 0.06)
    }
  }

  // 1 Ramadan 1445 was a Monday.
  first = days.first_where(day => day.islamic.month == :ramadan) else panic("Ramadan is chosen")
  guests = by_hand.guests([first], floors)
  tab.type("Islamic date", "240")
  expect tab.texts(css(".reading"))[0]
    == "{per_hundred(first.records.size, guests)} per 100 guests Mon 11 Mar 2024 · {guests} guests"
}

test "the verdicts go by the chosen floors and days, but not by the services or the brush" {
  set_time_limit(120s)
  days = chosen_days()
  tab = open_filtered()
  for service in Service.all {
    own = keep(days, (_, it) => it.service == service and floors.has(it.floor))
    expect tab.texts(css(".card.{service.name} .score b")) == [
      by_hand.busiest_share(own, (_, record) => (0, Int(record.minute))),
      by_hand.busiest_share(own, by_hand.from_nearest),
    ]
  }
}

test "the plan is for the whole hotel, whatever is chosen" {
  set_time_limit(120s)
  tab = open_page()
  before = tab.texts(css("#staffing tbody tr, #staffing dd"))
  choose_all(tab)
  tab.click("The day after")
  tab.click("The day before")
  expect before.size > 20 and tab.texts(css("#staffing tbody tr, #staffing dd")) == before
}
