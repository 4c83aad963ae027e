// The days that have a record in the brush, with the busiest first.
import fields
import time
import extra/data_table { Query, column }
import ../brush
import ../explore
import ../rules/date_search { DateSearch }
import ../rules/hotel { Day }
import ../rules/rates
import ../rules/timetable { minutes_per_day }
import ../words

pub data DayRow {
  islamic: Text,
  date: time.Date,
  date_text: Text,
  clock: Text,
  guests: Int,
  records: Int,
  rate: F64,
}

pub DayRow is fields.Fields

fn brushed_hours(day: Day) -> Text {
  span = brush.settled_span else return "All day"
  hours = span.by_clock(day.timetable) else panic("a row's day has a record in the brush")
  if hours.minutes() == minutes_per_day { "All day" } else { words.span(hours) }
}

fn row_for(day: Day) -> DayRow? {
  if not explore.chosen.allows_day(day) { return none }
  measured = rates.measure_day(day, explore.chosen)
  if measured.records == 0 { return none }
  DayRow {
    islamic: words.islamic_date(day.islamic),
    date: day.date,
    date_text: words.date(day.date),
    clock: brushed_hours(day),
    guests: measured.guest_nights,
    records: measured.records,
    rate: try measured.per_hundred_guests(),
  }
}

fn rows_for(days: [Day]) -> List<DayRow> { days.filter_map(day => row_for(day)) }

// The table looks for each word of its search in any part of a row, which would bury a date among
// others. So a search for a date is kept in this filter instead, and picks the days itself.
const date_filter = "named_date"

fn with_search(query: Query, text: Str) -> Query {
  (as_words, as_date) = if DateSearch.read(text) is none { (text, "") } else { ("", text) }
  query.with_search(as_words).with_filter_value(date_filter, as_date)
}

fn search_in(query: Query) -> Text { query.search + query.filter_value(date_filter) }

pub view DayTable() {
  var query = Query { page_size: 10 }
  live date = DateSearch.read(@query.filter_value(date_filter))

  // This is kept apart so that it isn't made again as the search changes.
  live all_rows = rows_for(brush.settled_days)
  live rows =
    @date.map(it => rows_for(brush.settled_days.filter(day => it.finds(day)))) else @all_rows
  live columns = [
    column("islamic", "Islamic date", sortable: false),
    column("date", "Civil date", also_shows: ["date_text"]),
    column("clock", "Brush by the clock", searchable: false),
    column("guests", "Guests", cell_class: "wide-only", searchable: false),
    column("records", "Records", cell_class: "wide-only", searchable: false),
    column("rate", "Per 100 guests", searchable: false),
  ]
  live table = data_table.table(
    @rows,
    row => row.islamic,
    @columns,
    @query,
    default_sort: "-rate",
    own_filters: [date_filter],
    on.query: keep(value),
  )

  // "Clear filters" goes once it's pressed, so the focus is given back to the search.
  fn keep(next: Query) {
    if @query.is_filtered() and not next.is_filtered() { Window.focus("day-search") }
    @query = next
  }

  <div class="card stack" id="days">
    <div class="row">
      <h3>"The days in the brush"</h3>
      <div class="end">
        <input
          id="day-search"
          type="search"
          aria-label="Search"
          placeholder="Search"
          value={search_in(@query)}
          on.input={@table.show(with_search(@query, value))}
        />
      </div>
    </div>
    <data_table.Table table={@table} label="Days" empty="No record is in the brush.">
      view cell(row, field) {
        match field {
          "date" => "{row.date_text}"
          "rate" => <b>{row.rate.to_fixed(1)}</b>
          else => "{@table.cell_text(row, field)}"
        }
      }
    </data_table.Table>
    <data_table.Footer table={@table}/>
  </div>
}
