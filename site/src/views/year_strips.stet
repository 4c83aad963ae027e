// The years one above another, with a bar for each day, lined up by Islamic date.
import time
import ../brush
import ../explore
import ../rules/calendar { Month, longest_month }
import ../rules/rates { Rate }
import ../rules/years { places_per_year }
import ../words

data Reading { civil_date: time.Date, rate: Rate }

// A day that the filters leave out is told apart from one that the year didn't have.
type Cell = no_such_day | left_out | shown(Reading)

data Strip { key year: Int, cells: List<Cell> }

// It begins at 27 Ramadan.
var place = Int(Month.ramadan) * longest_month + 26

live strips = years.years_of(explore.days).map(year => Strip {
  year,
  cells: years.lay_out(brush.settled_days, year).map(index => cell_for(index)),
})

live highest = @strips
    .flat_map(strip => strip.cells.filter_map(cell => if cell is :shown(reading) {
      reading.rate.per_hundred_guests()
    } else {
      none
    }))
    .max()
  else 0.0

live date_name = "{@place % longest_month + 1} {Month.all[@place / longest_month].label}"

fn cell_for(index: Int?) -> Cell {
  day = brush.settled_days[index else return :no_such_day]
  if not explore.chosen.allows_day(day) { return :left_out }
  :shown(Reading { civil_date: day.date, rate: rates.measure_day(day, explore.chosen) })
}

fn point_at(event: PointerEvent) {
  @place = (F64(places_per_year) * event.x / event.width).to_int_clamped(0, places_per_year - 1)
}

fn bars(cells: [Cell]) -> Text {
  var path = ""
  for x, cell in cells {
    if cell is :shown(reading) {
      path.add("M{x}.5,0 l0,-{reading.rate.percent_of(@highest)} ")
    }
  }

  path
}

pub view YearStrips() {
  <div class="card years">
    <div class="line">
      <div class="months">
        for month in Month.all {
          <span class.marked={month.season is :ramadan | :hajj}>
            <span class="long">{month.label}</span>
            <span class="short">{month.short}</span>
          </span>
        }
      </div>
      <h3>{@date_name}</h3>
    </div>
    for strip in @strips { <Year strip={strip}/> }
    <div class="line">
      <input
        type="range"
        aria-label="Islamic date"
        aria-valuetext={@date_name}
        min="0"
        max={places_per_year - 1}
        value={edit @place}
      />
    </div>
  </div>
}

view Year(strip: Strip) {
  live path = bars(strip.cells)

  <div class="line" id="year-{strip.year}">
    <b class="year">"{strip.year}"</b>
    <svg
      viewBox="0 -100 {places_per_year} 100"
      preserveAspectRatio="none"
      role="img"
      aria-label="Each day's rate in {strip.year}"
      on.pointerdown={point_at(event)}
      on.pointermove={point_at(event)}
    >
      for month in Month.all {
        if month.season is :ramadan | :hajj {
          <rect
            class="season"
            x={Int(month) * longest_month}
            y="-100"
            width={longest_month}
            height="100"
          />
        }
      }
      <path class="bars" d={@path}/>
      <path class="cursor" d="M{@place}.5,0 v-100"/>
    </svg>
    <p class="reading">
      match strip.cells[@place] {
        :no_such_day => <small>"That month had 29 days."</small>
        :left_out => <small>"The filters leave this day out."</small>
        :shown(reading) => {
          <span><b>{words.rate(reading.rate)}</b> " per 100 guests"</span>
          <small>
            "{words.date(reading.civil_date)} · {reading.rate.guest_nights.with_noun("guest", "guests")}"
          </small>
        }
      }
    </p>
  </div>
}
