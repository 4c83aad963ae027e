// Paints every record as a speck of light, with the days from top to bottom. A speck is fainter on
// a night with more guests, so brightness shows the rate and not the count.
import ../rules/axis { Axis }
import ../rules/filter { Filter }
import ../rules/hotel { Day }
import ../rules/rates
import ../rules/spans { Span }

pub const width = 800
const most_rows = 360

// This makes the highest peaks just reach full brightness.
const exposure = 90.0

// Records outside the brush keep this much of their light.
const unlit_share = 0.13

fn days_per_row(day_count: Int) -> Int { max(1, day_count.ceil_div(most_rows)) }

pub fn row_count(day_count: Int) -> Int { max(1, day_count.ceil_div(days_per_row(day_count))) }

// Returns how far across each record goes, from 0 to 1, one day after another.
pub fn places(days: [Day], time_axis: Axis) -> List<F64> {
  length = F64(time_axis.length())
  var found = List<F64>()
  for day in days {
    for record in day.records {
      found.push((F64(time_axis.place_of(day.timetable, record.minute)) + 0.5) / length)
    }
  }

  found
}

// Returns the red, green, blue and opacity of each pixel. `across` has a place for each record.
pub fn paint(days: [Day], across: [F64], chosen: Filter, brushed: Span?) -> List<u8> {
  per_row = days_per_row(days.size)
  var light = List.filled(3 * width * row_count(days.size), F32(0.0)), painted = 0
  for i, day in days {
    row = i / per_row
    days_in_row = min(per_row, days.size - row * per_row)
    full = exposure / F64(days_in_row * rates.guests_staying(day, chosen))
    for j, record in day.records {
      is_lit = brushed?.holds(day.timetable, record.minute) else true
      brightness = if is_lit { full } else { full * unlit_share }
      shine(edit light, 3 * width * row + Int(record.service), across[painted + j], brightness)
    }

    painted += day.records.size
  }

  develop(light)
}

// A speck is shared between two pixels, or whole minutes would show up as stripes.
inline fn shine(edit light: List<F32>, row_start: Int, across: F64, brightness: F64) {
  x = across * F64(width - 1)
  column = x.to_int_clamped(0, width - 2)
  share = x - F64(column)
  light[row_start + 3 * column] += F32(brightness * (1.0 - share))
  light[row_start + 3 * column + 3] += F32(brightness * share)
}

// `light` has three amounts for each pixel, one from each service. They're mixed from the dark
// shades of `--tint` in style.css.
fn develop(light: [F32]) -> List<u8> {
  var pixels = List.filled(light.size / 3 * 4, u8(0))
  for i in 0..light.size / 3 {
    elevator = F64(light[3 * i])
    dining = F64(light[3 * i + 1])
    laundry = F64(light[3 * i + 2])
    total = elevator + dining + laundry
    if total == 0.0 { continue }
    pixels[4 * i] = to_byte((255.0 * elevator + 255.0 * dining + 63.0 * laundry) / total)
    pixels[4 * i + 1] = to_byte((194.0 * elevator + 111.0 * dining + 214.0 * laundry) / total)
    pixels[4 * i + 2] = to_byte((77.0 * elevator + 145.0 * dining + 208.0 * laundry) / total)
    pixels[4 * i + 3] = to_byte(450.0 * total / (total + 0.8))
  }

  pixels
}

fn to_byte(level: F64) -> u8 { u8(level.to_int_clamped(0, 255)) }
