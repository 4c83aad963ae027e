// One service's week, with a row for each person and a column for each date.
import fields
import time
import extra/data_table { column }
import widgets/dialog
import widgets/tabs
import ../rules/duties { Duty, ShortestDuty, day_off, midnight_of }
import ../rules/hotel { Day, Service }
import ../rules/schedules { Schedule, schedules_in }
import ../rules/week { Week }
import ../words
import ./tables { one_page }

// This outlasts the grid, which goes while another week is planned.
var shown_service = Service.elevator

// A duty's `start` and `end` are minutes from its date's midnight.
pub type Cell = duty(start: Int, end: Int, under_shortest: Int) | off | blank

pub data PersonRow { number: Int, name: Text, hours: Text, cells: List<Cell> }

pub PersonRow is fields.Fields

fn row_for(schedule: Schedule, days: [Day], shortest: ShortestDuty) -> PersonRow {
  PersonRow {
    number: schedule.person.number,
    name: words.person(schedule.person),
    hours: words.hours(schedule.minutes()),
    cells: days.map(day => cell_for(schedule, day, shortest)),
  }
}

fn cell_for(schedule: Schedule, day: Day, shortest: ShortestDuty) -> Cell {
  if schedule.duties.first_where(it => it.date() == day.date) is some(duty) {
    midnight = midnight_of(day.date)
    return :duty(duty.start() - midnight, duty.end() - midnight, duty.under_by(shortest))
  }

  if day.weekday() == day_off(schedule.person.number) { :off } else { :blank }
}

// A date's column has its place in the week for a name.
fn columns_for(days: [Day]) -> List<data_table.Column> {
  var columns: List<data_table.Column> = [column("name", "Person", sortable: false)]
  for i, day in days {
    label = "{words.date_without_year(day.date)}\n{day.islamic.day} {day.islamic.month.label}"
    columns.push(column("{i}", label, sortable: false, has_data: false))
  }

  columns + [column("hours", "Hours on duty", sortable: false, numeric: true)]
}

pub view RosterGrid(week: Week) {
  var chosen_number: Int? = none
  live schedules = schedules_in(week.roster, @shown_service)
  live shortest = week.roster.settings.shortest_duty
  live rows = @schedules.map(schedule => row_for(schedule, week.days, @shortest))
  live columns = columns_for(week.days)
  live table = data_table.table(@rows, row => row.name, @columns, one_page)

  <tabs.Tabs
    id="roster-service"
    aria-label="Whose duties"
    items={Service.all}
    selected={@shown_service}
    on.select={@shown_service = value}
  >
    view label(service) { "{words.worker(service)}s" }
  </tabs.Tabs>
  <tabs.Panel id="roster-service">
    <p class="muted">
      "Choose a person to list their shifts. If the week doesn't fit, scroll sideways."
    </p>
    <data_table.Table
      table={@table}
      label="Duties"
      empty="No {@shown_service.worker} has a duty this week."
      cards={false}
      class="pin-first duties"
    >
      view cell(row, field) {
        if field.to_int() is some(i) {
          <DayCell cell={row.cells.get(i) else :blank} service={@shown_service}/>
        } else if field == "name" {
          <button class="link" on.click={@chosen_number = row.number}>{row.name}</button>
        } else {
          <span class="hours">{row.hours}</span>
        }
      }
    </data_table.Table>
  </tabs.Panel>
  if @schedules.first_where(it => it.person.number == @chosen_number) is some(schedule) {
    <Shifts schedule={schedule} shortest={@shortest} on.close={@chosen_number = none}/>
  }
}

view DayCell(cell: Cell, service: Service) {
  match cell {
    :duty(start, end, under_shortest) => {
      crossing = words.midnights_crossed(start, end)
      <span class="duty {service.name}">
        {words.clock_times(start, end)}
        if crossing != "" { <small>{crossing}</small> }
      </span>
      <UnderMark minutes={under_shortest}/>
    }
    :off => <span class="muted">"Off"</span>
    :blank => {}
  }
}

view UnderMark(minutes: Int) {
  if minutes > 0 {
    <span class="under danger">" Under by " <span>"{words.hours(minutes)} "</span></span>
  }
}

// Names the date too, if it isn't the duty's own.
fn times_within(duty: Duty, date: time.Date, start: Int, end: Int) -> Text {
  times = words.times_on(date, start, end)
  if date == duty.date() { times } else { "{times} on {words.date_without_year(date)}" }
}

view Shifts(schedule: Schedule, shortest: ShortestDuty, on.close) {
  name = words.person(schedule.person)

  <dialog.Dialog aria-label="{name}'s shifts" on.close={on.close()}>
    <h2>"{name}'s shifts"</h2>
    <p class="muted">"Each duty, and the shifts that it's made of."</p>
    <ul class="list">
      for duty in schedule.duties key duty.start() {
        <li>
          <div>
            "{words.date_without_year(duty.date())}, {words.times_on(duty.date(), duty.start(), duty.end())} "
            <UnderMark minutes={duty.under_by(shortest)}/>
            <div class="shifts">
              for shift in duty.shifts key shift.start {
                <span class="duty {shift.service.name}">
                  "{times_within(duty, shift.date, shift.start, shift.end)} "
                </span>
              }
              if duty.standby > 0 {
                last = duty.last_shift()
                <span class="duty standby {last.service.name}">
                  "Standby {times_within(duty, last.date, last.end, duty.end())}"
                </span>
              }
            </div>
          </div>
        </li>
      }
    </ul>
    <footer><button on.click={on.close()}>"Close"</button></footer>
  </dialog.Dialog>
}
