// The week's shifts that are short of staff, which means that they have unfilled places.
import fields
import extra/data_table { column }
import ../rules/roster { Crew }
import ../words
import ./tables { one_page }

pub data ShortRow { position: Int, shift: Text, short_by: Text }

pub ShortRow is fields.Fields

fn row_for(position: Int, crew: Crew) -> ShortRow {
  shift = crew.shift
  ShortRow {
    position,
    shift: "{words.date_without_year(shift.date)} {words.times_on(shift.date, shift.start, shift.end)}",
    short_by: crew.unfilled().with_noun(shift.service.worker, "{shift.service.worker}s"),
  }
}

pub view ShortShifts(crews: [Crew]) {
  live rows = List.filled_by(crews.size, i => row_for(i, crews[i]))
  live columns = [
    column("shift", "Shift", sortable: false),
    column("short_by", "Short by", sortable: false),
  ]
  live table = data_table.table(@rows, row => "{row.position}", @columns, one_page)

  <h4>"Shifts that are short"</h4>
  if crews.is_empty() {
    <p class="muted">"No shift is short."</p>
  } else {
    <data_table.Table
      table={@table}
      label="Shifts that are short"
      cards={false}
      class="short-shifts"
    />
  }
}
