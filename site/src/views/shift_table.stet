// A plan's shifts, to read or to download.
import fields
import icons { Icon }
import time
import extra/data_table { column }
import ../rules/hotel { Service }
import ../rules/staffing { Shift, lead_minutes }
import ../words
import ./tables { download_csv, one_page }

pub data ShiftRow {
  start: Int,
  hours: Text,
  service: Service,
  staff: Int,
  expected: Int,
  busiest: Int,
  peak: Text,
}

pub ShiftRow is fields.Fields

fn row_for(shift: Shift) -> ShiftRow {
  ShiftRow {
    start: shift.start,
    hours: words.times(shift.start, shift.end),
    service: shift.service,
    staff: shift.staff,
    expected: shift.expected,
    busiest: shift.busiest,
    peak: words.span(shift.peak),
  }
}

fn ShiftRow.text_of(self, field: Str) -> Text {
  match field {
    "start" => @hours
    "service" => @service.label
    "staff" => @staff.with_noun(@service.worker, "{@service.worker}s")
    "expected" => @expected.with_noun(@service.unit, "{@service.unit}s")
    "busiest" => @busiest.with_noun(@service.unit, "{@service.unit}s")
    else => @peak
  }
}

pub view ShiftTable(shifts: [Shift], date: time.Date) {
  var query = one_page
  live rows = shifts.map(shift => row_for(shift))
  live columns = [
    column("start", "On duty"),
    column("service", "Service", cell_class: "card-top"),
    column("peak", "For the peak at", sortable: false),
    column("expected", "Expect", cell_class: "wide-only"),
    column("busiest", "Busiest 15 min"),
    column("staff", "Staff"),
  ]
  live table = data_table.table(
    @rows,
    row => "{row.service.name} {row.peak}",
    @columns,
    @query,
    default_sort: "start",
    on.query: @query = value,
  )

  fn download() {
    lines = @rows.map(row => @columns.map(it => row.text_of(it.field)))
    download_csv("staffing-{date}.csv", [@columns.map(it => it.label)] + lines)
  }

  <data_table.Table table={@table} label="Shifts" empty="No guests, so no shifts.">
    view cell(row, field) {
      <span class="{row.service.name}" class.tinted={field == "service"}>{row.text_of(field)}</span>
    }
  </data_table.Table>
  <div class="row">
    <p class="muted">
      "These are the staff for the peaks of days like this one, on top of the usual cover. Each shift is sized for its busiest 15 minutes, "
      "with no margin, and starts at least {lead_minutes} minutes early. "
      "\"Busiest 15 min\" is an average over such days, and a real day often brings more. In an hour, "
      {Service.all.map(it => "one {it.worker} sees to {it.hourly_capacity} {it.unit}s").join(", ")}
      "."
    </p>
    <button class="primary end" disabled={@rows.is_empty()} on.click={download()}>
      <Icon name={icons.download}/>"Download as CSV"
    </button>
  </div>
}
