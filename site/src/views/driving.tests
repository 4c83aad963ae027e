// Steps that several page tests take.
import test_tabs { BrowserTab, css, open_blank_tab }

// Opens the page without its animation, which is slow in a test.
pub fn open_page() -> BrowserTab {
  tab = open_blank_tab()
  tab.set_reduced_motion(true)
  tab.visit("/")
  tab
}

pub fn chart() -> Text { css(".brush-layer") }

// Returns how many pixels across the chart a minute is, in clock time.
pub fn x_of(tab: BrowserTab, minute: Int) -> F64 {
  tab.bounding_box(chart()).width * F64(minute) / 1440.0
}

pub fn point_at_minute(tab: BrowserTab, minute: Int) {
  tab.point_at(chart(), x_of(tab, minute), 80.0)
}

// Brushes from 09:00 to 10:00, in clock time.
pub fn brush_nine_to_ten(tab: BrowserTab) {
  point_at_minute(tab, 542)
  tab.pointer_down()
  point_at_minute(tab, 597)
  tab.pointer_up()
}

pub fn brush_title(tab: BrowserTab) -> Text { tab.texts(css(".summary h2")).join("") }
