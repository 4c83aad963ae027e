// How the page tests reach the roster, and read its totals, its grid and its CSV.
import test_tabs { BrowserTab, becomes_true, css }
import ./driving { downloaded }

pub fn wait_for_roster(tab: BrowserTab) {
  expect becomes_true(10s, () => tab.is_visible(css("#roster h3")))
}

pub fn go_to_week_of(tab: BrowserTab, date: Str) {
  tab.type("Date", date)
  wait_for_roster(tab)
}

pub fn week_shown(tab: BrowserTab) -> Text { tab.texts(css("#roster h3")).join("") }

// One service's totals. The count of duties under the shortest isn't shown while that's 0.
pub data Figures { people: Text, hours: Text, unfilled: Int, under_shortest: Int? = none }

// The totals of the week that the page opens on.
pub const first_of_march: List<Figures> = [
  Figures { people: "24 marshals", hours: "557 h 35 min", unfilled: 0 },
  Figures { people: "33 servers", hours: "166 h 0 min", unfilled: 0 },
  Figures { people: "11 attendants", hours: "70 h 50 min", unfilled: 0 },
]

// Returns those of the marshals, the servers and the attendants, or nothing if there's no roster.
pub fn roster_totals(tab: BrowserTab) -> List<Figures> {
  lines = tab.texts(css("#roster dl div"))
  (people, hours) = (labeled(lines, "People needed"), labeled(lines, "Hours on duty"))
  unfilled = labeled(lines, "Unfilled places").map(number_in)
  under = labeled(lines, "Duties under the shortest").map(number_in)
  List.filled_by(people.size, i => Figures {
    people: people[i],
    hours: hours[i],
    unfilled: unfilled[i],
    under_shortest: under.get(i),
  })
}

fn labeled(lines: [Text], label: Str) -> List<Text> {
  lines.filter_map(line => line.strip_prefix("{label} ").map(figure => "{figure}"))
}

fn number_in(figure: Text) -> Int { figure.to_int() else panic("a count is a number") }

pub fn people_needed(tab: BrowserTab) -> List<Text> { roster_totals(tab).map(it => it.people) }

pub fn hours_on_duty(tab: BrowserTab) -> List<Text> { roster_totals(tab).map(it => it.hours) }

pub fn counts_under(tab: BrowserTab) -> List<Int> {
  roster_totals(tab).filter_map(it => it.under_shortest)
}

pub fn headings(tab: BrowserTab) -> List<Text> { tab.texts(css(".duties th")) }

// Each row has a name, a cell for each date, and the hours.
pub fn rows(tab: BrowserTab) -> List<List<Text>> {
  tab.texts(css(".duties td")).chunks(headings(tab).size).map(row => row.list())
}

pub fn row_of(tab: BrowserTab, name: Str) -> List<Text> {
  rows(tab).first_where(row => row[0] == name) else panic("that person has a row")
}

// Returns the lines under the heading of the week's CSV.
pub fn places(tab: BrowserTab) -> List<Text> {
  earlier = tab.downloads().size
  tab.click("Download the week as CSV")

  // After ten in quick succession, a download waits its turn.
  expect becomes_true(2s, () => tab.downloads().size > earlier)
  lines = downloaded(tab)
  expect lines[0] == "Date,Islamic date,Service,On duty,Person"
  lines[1..]
}

// Returns who has a place, in these lines of a CSV, that begins on the date within these hours.
pub fn starting(lines: [Text], date: Str, from: Str, to: Str) -> List<Text> {
  lines
    .map(line => line.split(',').list())
    .filter(it => it[0] == date and from <= it[3] < to)
    .map(it => "{it[4]}")
}
