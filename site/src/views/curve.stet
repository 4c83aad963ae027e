// The average day: each service's rate, stacked, along the time axis.
import ../brush
import ../explore
import ../rules/axis { Axis }
import ../rules/filter { allows }
import ../rules/hotel { Day, Service }
import ../rules/profile
import ../rules/rates { Column }
import ../rules/spans { slot_count, slot_minutes }
import ../rules/timetable { Alignment, clock_time }
import ./ruler

// `tops` includes the layers below this one, and has none for a thin column.
data Layer { key service: Service, tops: List<F64?> }

// The paths are drawn in rates, and then scaled to a box this high.
const height = 100.0
const headroom = 1.15

live shown_columns = columns_on(explore.time_axis)
pub live has_hatching = @shown_columns.any(column => column.is_thin)

live layers = stack(explore.days_by_service)
live brushed_layers = stack(explore.chosen.narrow_by_service(brush.days))
pub live highest = @layers.last()?.tops.filter_map(top => top).max() else 0.0
pub live highest_by_clock = highest_by(clock_time)
pub live highest_by_prayer = highest_by(:nearest_prayer)

// This adds up what's on the axis, so it would change if an alignment ever dropped a record.
pub live records_drawn = count_on(explore.time_axis)

// The clock and the prayers share a scale, so that a peak is seen to grow.
live ceiling = headroom * max(1.0, max(@highest, max(@highest_by_clock, @highest_by_prayer)))

fn count_on(time_axis: Axis) -> Int {
  counts = profile.count_by_slot(explore.shown_days, time_axis.alignment)
  time_axis.slots().sum(slot => counts[slot])
}

fn columns_on(time_axis: Axis) -> List<Column> {
  rates.columns(explore.shown_days, explore.chosen, time_axis)
}

fn highest_by(alignment: Alignment) -> F64 {
  counts = profile.count_by_slot(explore.shown_days, alignment)
  columns_on(Axis(explore.days, alignment)).filter_map(it => it.hourly(counts)).max() else 0.0
}

fn stack(days_by_service: [List<Day>]) -> List<Layer> {
  var stacked = List<Layer>(), counts = List.filled(slot_count, 0)
  for service in Service.all.filter(it => allows(explore.chosen.services, it)) {
    for slot, count in profile.count_by_slot(days_by_service[Int(service)], explore.alignment) {
      counts[slot] += count
    }

    stacked.push(Layer { service, tops: @shown_columns.map(column => column.hourly(counts)) })
  }

  stacked
}

// Returns the places where each run of thin columns begins and ends.
fn thin_runs() -> List<(Int, Int)> {
  var runs = List<(Int, Int)>()
  for i, column in @shown_columns {
    if not column.is_thin { continue }
    if i == 0 or not @shown_columns[i - 1].is_thin {
      runs.push((i * slot_minutes, i * slot_minutes))
    }

    runs[runs.size - 1].1 += slot_minutes
  }

  runs
}

// Returns the corners of a layer, in columns across and rates up. It stays level as far as a thin
// column's edge, and is cut off there, since a slope would look like a lull.
fn outline(tops: [F64?]) -> List<(F64, F64)> {
  var points = List<(F64, F64)>()
  for i, top in tops {
    (left, right) = (F64(i), F64(i + 1))
    rate = top else {
      points.push((left + 0.5, 0.0))
      continue
    }

    if i > 0 and tops[i - 1] is none { points.extend([(left, 0.0), (left, rate)]) }
    points.push((left + 0.5, rate))
    if i + 1 < tops.size and tops[i + 1] is none { points.extend([(right, rate), (right, 0.0)]) }
  }

  points
}

// The browser only glides between paths with as many points as each other, so each is padded to
// this.
const points_per_path = 400

fn area(tops: [F64?]) -> Text {
  points = outline(tops)
  var path = "M0,0"
  for (across, rate) in points {
    x = 1000.0 * across / F64(tops.size)
    path.add(" L{x.to_fixed(1)},{(-height * rate / @ceiling).to_fixed(2)}")
  }

  path + " L1000,0".repeat(points_per_path - points.size)
}

fn grid_rates() -> List<Int> {
  step = [1, 2, 5, 10, 20, 50].first_where(it => @ceiling / F64(it) <= 5.0) else 100
  List.filled_by((@ceiling / headroom).to_int_clamped(0) / step, i => (i + 1) * step)
}

pub view Curve() {
  <div class="curve">
    for rate in grid_rates() {
      <span class="level" style.bottom="{(100.0 * F64(rate) / @ceiling).round_to(2)}%">
        "{rate}"
      </span>
    }
    for (left, right) in thin_runs() key left {
      <div
        class="hatch"
        style.left="{ruler.percent_of(explore.time_axis, left)}%"
        style.width="{ruler.percent_of(explore.time_axis, right - left)}%"
      ></div>
    }
    <svg
      viewBox="0 -100 1000 100"
      preserveAspectRatio="none"
      role="img"
      aria-label="Demand through the average day"
    >
      for i, tick in ruler.ticks(explore.time_axis) key i {
        if tick.is_prayer { <path class="prayer" d="M{10.0 * tick.percent},0 V-100"/> }
      }
      for layer in @layers.reversed() {
        <path
          class="layer {layer.service.name}"
          class.unlit={brush.span is not none}
          d={area(layer.tops)}
        />
      }
      if brush.span is not none {
        for layer in @brushed_layers.reversed() {
          <path class="lit {layer.service.name}" d={area(layer.tops)}/>
        }
      }
    </svg>
  </div>
}
