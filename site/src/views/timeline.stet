// One date's shifts on the clock, under its sky and its prayers.
import icons { Icon }
import ../rules/hotel { Service }
import ../rules/staffing { Shift }
import ../rules/timetable { Timetable, minutes_per_day, prayers }
import ../words

// A shift that crosses midnight is drawn only as far as this date goes.
fn across(minute: Int) -> F64 {
  100.0 * F64(minute.clamp(0, minutes_per_day)) / F64(minutes_per_day)
}

pub view Timeline(times: Timetable, shifts: [Shift]) {
  <div class="frame">
    <div class="scroller dark" role="group" aria-label="The shifts through the day" tabindex="0">
      <div class="timeline">
        <div
          class="sky"
          style.--dawn="{across(times.fajr)}%"
          style.--noon="{across(times.dhuhr)}%"
          style.--dusk="{across(times.maghrib)}%"
        ></div>
        for prayer in prayers {
          <div class="prayer" style.left="{across(times.time_of(prayer))}%">
            <span><b>{prayer.label}</b> " {words.clock(times.time_of(prayer))}"</span>
          </div>
        }
        for service in Service.all {
          <Lane service={service} shifts={shifts.filter(it => it.service == service)}/>
        }
        <div class="hours">
          for hour in 2..24 by 2 {
            <span style.left="{across(60 * hour)}%">{words.clock(60 * hour)}</span>
          }
        </div>
      </div>
    </div>
    <p class="more">"Scroll sideways for the rest of the day" <Icon name={icons.arrow_right}/></p>
  </div>
}

view Lane(service: Service, shifts: [Shift]) {
  live most = shifts.map(shift => shift.staff).max() else 1

  <div class="lane {service.name}">
    <span class="name">"{service.label} " <small>"{service.worker}s"</small></span>
    for i, shift in shifts key i {
      <div
        class="shift"
        style.left="{across(shift.start)}%"
        style.width="{across(shift.end) - across(shift.start)}%"
        style.height="{62 * shift.staff / @most}%"
      >
        <span>"{shift.staff}"</span>
      </div>
    }
  </div>
}
