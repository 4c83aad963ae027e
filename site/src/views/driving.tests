// Steps that several page tests take.
import test_tabs { BrowserTab, becomes_true, css, open_blank_tab }
import ./by_hand

// Opens the page without its animation, which is slow in a test.
pub fn open_page() -> BrowserTab {
  tab = open_blank_tab()
  tab.set_reduced_motion(true)
  tab.visit("/")
  tab
}

pub fn wait_for_roster(tab: BrowserTab) {
  expect becomes_true(10s, () => tab.is_visible(css("#roster h3")))
}

pub fn go_to_week_of(tab: BrowserTab, date: Str) {
  tab.type("Date", date)
  wait_for_roster(tab)
}

// Returns each service's people needed, hours on duty and unfilled places.
pub fn roster_totals(tab: BrowserTab) -> List<Text> {
  tab.texts(css("#roster dl div:nth-child(-n + 3) dd")).chunks(3).map(it => it.join(", "))
}

// Returns the lines of the latest CSV, without its quotes or the mark at its start.
pub fn downloaded(tab: BrowserTab) -> List<Text> {
  tab.downloads()[tab.downloads().size - 1]
    .text()
    .replace("\u{feff}", "")
    .replace("\"", "")
    .trim()
    .lines()
    .map(line => line.trim())
}

// Returns the lines under the heading of the week's CSV.
pub fn places(tab: BrowserTab) -> List<Text> {
  earlier = tab.downloads().size
  tab.click("Download the week as CSV")

  // After ten in quick succession, a download waits its turn.
  expect becomes_true(2s, () => tab.downloads().size > earlier)
  lines = downloaded(tab)
  expect lines[0] == "Date,Islamic date,Service,On duty,Person"
  lines[1..]
}

// Returns who has a place, in these lines of a CSV, that begins on the date within these hours.
pub fn starting(lines: [Text], date: Str, from: Str, to: Str) -> List<Text> {
  lines
    .map(line => line.split(',').list())
    .filter(it => it[0] == date and from <= it[3] < to)
    .map(it => "{it[4]}")
}

pub fn chart() -> Text { css(".brush-layer") }

// Returns how many pixels across the chart a minute is, in clock time.
pub fn x_of(tab: BrowserTab, minute: Int) -> F64 {
  tab.bounding_box(chart()).width * F64(minute) / 1440.0
}

pub fn point_at_minute(tab: BrowserTab, minute: Int) {
  tab.point_at(chart(), x_of(tab, minute), 80.0)
}

// Brushes from 09:00 to 10:00, in clock time.
pub fn brush_nine_to_ten(tab: BrowserTab) {
  point_at_minute(tab, 542)
  tab.pointer_down()
  point_at_minute(tab, 597)
  tab.pointer_up()
}

pub fn brush_title(tab: BrowserTab) -> Text { tab.texts(css(".summary h2")).join("") }

// Reads a path's height in the middle of each column, off the curve's own scale.
pub fn drawn_rates(tab: BrowserTab, path: Str, column_count: Int) -> List<F64> {
  label = tab.texts(css(".level")).last() else panic("the scale has a level")
  style = tab.attribute(css(".level", text: label), "style") else ""
  percent = style.cut(':').1?.cut('%').0.trim().to_float() else panic("it's placed by a percentage")
  level = label.to_float() else panic("a level is a number")
  points = by_hand.points(tab.attribute(css(path), "d"))
  List.filled_by(column_count, i => {
    middle = 1000.0 * (F64(i) + 0.5) / F64(column_count)
    (_, y) = points.first_where(it => it.0.is_near(middle, 0.06)) else panic("a column has a point")
    level * y.abs() / percent
  })
}
