import test_tabs { BrowserTab, css }
import ./driving { drawn_rates, open_page }

with test_tabs

// In prayer time, the axis has this many columns, and this one is 95 to 100 minutes after Dhuhr.
const prayer_columns = 336
const late_lunch = 187

// Returns the columns whose middles are under hatching.
fn hatched(tab: BrowserTab, column_count: Int) -> List<Int> {
  if tab.count(css(".hatch")) == 0 { return [] }
  (curve, boxes) = (tab.bounding_box(css(".curve svg")), tab.bounding_boxes(css(".hatch")))
  List.filled_by(column_count, i => i).filter(i => {
    middle = curve.x + curve.width * (F64(i) + 0.5) / F64(column_count)
    boxes.any(box => box.x < middle < box.x + box.width)
  })
}

test "prayer time shows no lull in the middle of lunch" {
  set_time_limit(120s)
  tab = open_page()
  for button in ["Dining", "Prayer time"] { tab.click(button) }
  lunch = drawn_rates(tab, ".layer", prayer_columns)[late_lunch..late_lunch + 4]
  expect lunch.map(rate => rate.to_fixed(1)) == ["11.2", "0.0", "0.0", "11.0"]
  expect hatched(tab, prayer_columns).filter(i => (i - late_lunch).abs() < 10)
    == [late_lunch + 1, late_lunch + 2]
  expect tab.texts(css(".finding strong"))[0] == "36.4"
  expect tab.texts(css(".tally")) == ["75,403 records on 1,063 days"]
}
