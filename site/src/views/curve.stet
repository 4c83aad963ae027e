// The average day: each service's rate, stacked, along the time axis.
import ../brush
import ../explore
import ../rules/axis { Axis }
import ../rules/filter { allows }
import ../rules/hotel { Day, Service }
import ../rules/profile
import ../rules/rates
import ../rules/timetable { Alignment, clock_time }
import ./ruler

// `tops` includes the layers below this one.
data Layer { key service: Service, tops: List<F64> }

// The paths are drawn in rates, and then scaled to a box this high.
const height = 100.0
const headroom = 1.15

live layers = stack(explore.days_by_service)
live brushed_layers = stack(explore.chosen.narrow_by_service(brush.days))
pub live highest = @layers.last()?.tops.max() else 0.0
pub live highest_by_clock = highest_by(clock_time)
pub live highest_by_prayer = highest_by(:nearest_prayer)

// This adds up what's on the axis, so it would change if an alignment ever dropped a record.
pub live records_drawn = count_on(explore.time_axis)

// The clock and the prayers share a scale, so that a peak is seen to grow.
live ceiling = headroom * max(1.0, max(@highest, max(@highest_by_clock, @highest_by_prayer)))

fn hourly_rates(days: [Day], time_axis: Axis) -> List<F64> {
  counts = profile.count_by_slot(days, time_axis.alignment)
  rates.hourly(counts, time_axis.slots(), explore.shown_total.guest_nights)
}

fn count_on(time_axis: Axis) -> Int {
  counts = profile.count_by_slot(explore.shown_days, time_axis.alignment)
  time_axis.slots().sum(slot => counts[slot])
}

fn highest_by(alignment: Alignment) -> F64 {
  hourly_rates(explore.shown_days, Axis(explore.days, alignment)).max() else 0.0
}

fn stack(days_by_service: [List<Day>]) -> List<Layer> {
  var stacked = List<Layer>()
  for service in Service.all.filter(it => allows(explore.chosen.services, it)) {
    var tops = hourly_rates(days_by_service[Int(service)], explore.time_axis)
    if stacked.last() is some(below) {
      for i, rate in below.tops { tops[i] += rate }
    }

    stacked.push(Layer { service, tops })
  }

  stacked
}

// The browser only glides between paths with as many points as each other, so each is padded to
// this.
const points_per_path = 400

fn area(tops: [F64]) -> Text {
  var path = "M0,0"
  for i, top in tops {
    x = 1000.0 * (F64(i) + 0.5) / F64(tops.size)
    path.add(" L{x.to_fixed(1)},{(-height * top / @ceiling).to_fixed(2)}")
  }

  path + " L1000,0".repeat(points_per_path - tops.size)
}

fn grid_rates() -> List<Int> {
  step = [1, 2, 5, 10, 20, 50].first_where(it => @ceiling / F64(it) <= 5.0) else 100
  List.filled_by((@ceiling / headroom).to_int_clamped(0) / step, i => (i + 1) * step)
}

pub view Curve() {
  <div class="curve">
    for rate in grid_rates() {
      <span class="level" style.bottom="{(100.0 * F64(rate) / @ceiling).round_to(2)}%">
        "{rate}"
      </span>
    }
    <svg
      viewBox="0 -100 1000 100"
      preserveAspectRatio="none"
      role="img"
      aria-label="Demand through the average day"
    >
      for i, tick in ruler.ticks(explore.time_axis) key i {
        if tick.is_prayer { <path class="prayer" d="M{10.0 * tick.percent},0 V-100"/> }
      }
      for layer in @layers.reversed() {
        <path
          class="layer {layer.service.name}"
          class.unlit={brush.span is not none}
          d={area(layer.tops)}
        />
      }
      if brush.span is not none {
        for layer in @brushed_layers.reversed() {
          <path class="lit {layer.service.name}" d={area(layer.tops)}/>
        }
      }
    </svg>
  </div>
}
