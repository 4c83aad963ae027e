// Paints every record as a speck of light, with the days from top to bottom. A speck is fainter on
// a night with more guests, so brightness shows the rate and not the count.
import ../rules/axis { Axis }
import ../rules/filter { Filter }
import ../rules/hotel { Day, Service }
import ../rules/rates
import ../rules/spans { Span }

pub const width = 800
const most_rows = 360

// This makes the highest peaks just reach full brightness.
const exposure = 90.0

// Records outside the brush keep this much of their light.
const unlit_share = 0.13

pub data Speck { row: u16, service: Service, brightness: F64 }

fn days_per_row(day_count: Int) -> Int { max(1, day_count.ceil_div(most_rows)) }

pub fn row_count(day_count: Int) -> Int { max(1, day_count.ceil_div(days_per_row(day_count))) }

pub fn specks(days: [Day], chosen: Filter, brushed: Span?) -> List<Speck> {
  per_row = days_per_row(days.size)
  var found = List<Speck>()
  for i, day in days {
    row = i / per_row
    days_in_row = min(per_row, days.size - row * per_row)
    full = exposure / F64(days_in_row * rates.measure_day(day, chosen).guest_nights)
    for record in day.records {
      is_lit = brushed?.holds(day.timetable, record.minute) else true
      brightness = if is_lit { full } else { full * unlit_share }
      found.push(Speck { row: u16(row), service: record.service, brightness })
    }
  }

  found
}

// Returns how far across each record goes, from 0 to 1, in the same order as `specks`.
pub fn places(days: [Day], time_axis: Axis) -> List<F64> {
  length = F64(time_axis.length())
  var found = List<F64>()
  for day in days {
    for record in day.records {
      found.push((F64(time_axis.place_of(day.timetable, record.minute)) + 0.5) / length)
    }
  }

  found
}

// Returns the red, green, blue and opacity of each pixel.
pub fn paint(all: [Speck], across: [F64], rows: Int) -> List<u8> {
  var light = List.filled(3 * width * rows, F32(0.0))
  for i, speck in all {
    // A speck is shared between two pixels, or whole minutes would show up as stripes.
    x = across[i] * F64(width - 1)
    column = x.to_int_clamped(0, width - 2)
    share = x - F64(column)
    at = 3 * (Int(speck.row) * width + column) + Int(speck.service)
    light[at] += F32(speck.brightness * (1.0 - share))
    light[at + 3] += F32(speck.brightness * share)
  }

  develop(light)
}

// `light` has three amounts for each pixel, one from each service. They're mixed from the dark
// shades of `--tint` in style.css.
fn develop(light: [F32]) -> List<u8> {
  var pixels = List.filled(light.size / 3 * 4, u8(0))
  for i in 0..light.size / 3 {
    elevator = F64(light[3 * i])
    dining = F64(light[3 * i + 1])
    laundry = F64(light[3 * i + 2])
    total = elevator + dining + laundry
    if total == 0.0 { continue }
    pixels[4 * i] = to_byte((255.0 * elevator + 255.0 * dining + 63.0 * laundry) / total)
    pixels[4 * i + 1] = to_byte((194.0 * elevator + 111.0 * dining + 214.0 * laundry) / total)
    pixels[4 * i + 2] = to_byte((77.0 * elevator + 145.0 * dining + 208.0 * laundry) / total)
    pixels[4 * i + 3] = to_byte(450.0 * total / (total + 0.8))
  }

  pixels
}

fn to_byte(level: F64) -> u8 { u8(level.to_int_clamped(0, 255)) }
