// Steps that several page tests take.
import test_tabs { BrowserTab, css, open_blank_tab }
import ./by_hand

// Opens the page without its animation, which is slow in a test.
pub fn open_page() -> BrowserTab {
  tab = open_blank_tab()
  tab.set_reduced_motion(true)
  tab.visit("/")
  tab
}

// Returns the lines of the latest CSV, without its quotes or the mark at its start.
pub fn downloaded(tab: BrowserTab) -> List<Text> {
  tab.downloads()[tab.downloads().size - 1]
    .text()
    .replace("\u{feff}", "")
    .replace("\"", "")
    .trim()
    .lines()
    .map(line => line.trim())
}

pub fn chart() -> Text { css(".brush-layer") }

// Returns how many pixels across the chart a minute is, in clock time.
pub fn x_of(tab: BrowserTab, minute: Int) -> F64 {
  tab.bounding_box(chart()).width * F64(minute) / 1440.0
}

pub fn point_at_minute(tab: BrowserTab, minute: Int) {
  tab.point_at(chart(), x_of(tab, minute), 80.0)
}

// Brushes from 09:00 to 10:00, in clock time.
pub fn brush_nine_to_ten(tab: BrowserTab) {
  point_at_minute(tab, 542)
  tab.pointer_down()
  point_at_minute(tab, 597)
  tab.pointer_up()
}

pub fn brush_title(tab: BrowserTab) -> Text { tab.texts(css(".summary h2")).join("") }

// Reads a path's height in the middle of each column, off the curve's own scale.
pub fn drawn_rates(tab: BrowserTab, path: Str, column_count: Int) -> List<F64> {
  label = tab.texts(css(".level")).last() else panic("the scale has a level")
  style = tab.attribute(css(".level", text: label), "style") else ""
  percent = style.cut(':').1?.cut('%').0.trim().to_float() else panic("it's placed by a percentage")
  level = label.to_float() else panic("a level is a number")
  points = by_hand.points(tab.attribute(css(path), "d"))
  List.filled_by(column_count, i => {
    middle = 1000.0 * (F64(i) + 0.5) / F64(column_count)
    (_, y) = points.first_where(it => it.0.is_near(middle, 0.06)) else panic("a column has a point")
    level * y.abs() / percent
  })
}
