// The days that have a record in the brush, with the busiest first.
import fields
import time
import extra/data_table { Query, column }
import ../brush
import ../explore
import ../rules/date_search { DateSearch }
import ../rules/hotel { Day }
import ../rules/rates
import ../rules/timetable { minutes_per_day }
import ../words

pub data DayRow {
  islamic: Text,
  date: time.Date,
  date_text: Text,
  clock: Text,
  guests: Int,
  records: Int,
  rate: F64,
  found_by: Text = "",
}

pub DayRow is fields.Fields

fn brushed_hours(day: Day) -> Text {
  span = brush.settled_span else return "All day"
  hours = span.by_clock(day.timetable) else panic("a row's day has a record in the brush")
  if hours.minutes() == minutes_per_day { "All day" } else { words.span(hours) }
}

fn row_for(day: Day) -> DayRow? {
  if not explore.chosen.allows_day(day) { return none }
  measured = rates.measure_day(day, explore.chosen)
  if measured.records == 0 { return none }
  DayRow {
    islamic: words.islamic_date(day.islamic),
    date: day.date,
    date_text: words.date(day.date),
    clock: brushed_hours(day),
    guests: measured.guest_nights,
    records: measured.records,
    rate: try measured.per_hundred_guests(),
  }
}

// The table looks for each word of a search in any part of a row, so a date has to pick its own
// rows. They're given its words, since the table wouldn't find the "09" of "09 Safar" in them.
fn rows_of(date: DateSearch, search: Str) -> List<DayRow> {
  brush.settled_days
    .filter(day => date.finds(day))
    .filter_map(day => row_for(day))
    .map(row => DayRow { ..row, found_by: search })
}

pub view DayTable() {
  var query = Query { page_size: 10 }
  live all_rows = brush.settled_days.filter_map(day => row_for(day))
  live rows =
    DateSearch.read(@query.search).map(date => rows_of(date, @query.search)) else @all_rows
  live columns = [
    column("islamic", "Islamic date", sortable: false),
    column("date", "Civil date", also_shows: ["date_text", "found_by"]),
    column("clock", "Brush by the clock", searchable: false),
    column("guests", "Guests", cell_class: "wide-only", searchable: false),
    column("records", "Records", cell_class: "wide-only", searchable: false),
    column("rate", "Per 100 guests", searchable: false),
  ]
  live table = data_table.table(
    @rows,
    row => row.islamic,
    @columns,
    @query,
    default_sort: "-rate",
    on.query: @query = value,
  )

  <div class="card stack" id="days">
    <div class="row">
      <h3>"The days in the brush"</h3>
      <div class="end"><data_table.Search table={@table}/></div>
    </div>
    <data_table.Table table={@table} label="Days" empty="No record is in the brush.">
      view cell(row, field) {
        match field {
          "date" => "{row.date_text}"
          "rate" => <b>{row.rate.to_fixed(1)}</b>
          else => "{@table.cell_text(row, field)}"
        }
      }
    </data_table.Table>
    <data_table.Footer table={@table}/>
  </div>
}
