// Every record of every day, with a line for each prayer. When the alignment changes, the same
// specks slide to their new places.
import browser
import ../brush
import ../explore
import ../rules/filter { Filter }
import ../rules/hotel { Day }
import ../rules/timetable { Anchor, prayers }
import ./glow

// This matches `--glide` in style.css, which moves the lines.
const glide_ms = 900.0

live rows = glow.row_count(explore.shown_days.size)
live targets = glow.places(explore.shown_days, explore.time_axis)

// Where the specks are now, and the filter that they belong to.
var places = List<F64>()
var placed_for: Filter? = none

task keep_painted {
  restart on explore.alignment, explore.chosen, brush.span

  await next_draw()
  is_moving = @placed_for == explore.chosen and @places != @targets
  if is_moving and not Window.matches_media("(prefers-reduced-motion: reduce)") { await glide() }
  @placed_for = explore.chosen
  paint_at(@targets)
}

fn glide() {
  starts = copy @places
  began = await Window.next_frame()
  loop {
    progress = (await Window.next_frame() - began) / glide_ms
    if progress >= 1.0 { return }
    eased = progress * progress * (3.0 - 2.0 * progress)
    paint_at(between(starts, @targets, eased))
  }
}

fn between(starts: [F64], ends: [F64], share: F64) -> List<F64> {
  var mixed = starts.list()
  for i, end in ends { mixed[i] += (end - mixed[i]) * share }
  mixed
}

fn paint_at(take across: List<F64>) {
  @places = across
  pen = document.element("canvas#specks").get_context("2d") else return
  pixels = Uint8ClampedArray(glow.paint(explore.shown_days, @places, explore.chosen, brush.span))
  pen.put_image_data(ImageData(pixels, glow.width, @rows), 0, 0)
}

fn prayer_line(prayer: Anchor) -> Text {
  var points = List<Text>()
  for i, day in explore.shown_days {
    place = explore.time_axis.place_of(day.timetable, day.timetable.time_of(prayer))
    points.push("{(1000.0 * F64(place) / F64(explore.time_axis.length())).to_fixed(1)},{i}.5")
  }

  "M" + points.join(" L")
}

// Names the first day that's shown of each year, each Ramadan and each Hajj season.
fn landmark(days: [Day], index: Int) -> Text? {
  day = days[index]
  is_new_year = index == 0 or days[index - 1].islamic.year != day.islamic.year
  if is_new_year { return "{day.islamic.year}" }
  if day.season() == days[index - 1].season() { return none }
  if day.season() is :ramadan | :hajj { day.season().label } else { none }
}

pub view DayRows() {
  live count = explore.shown_days.size

  <div class="rows">
    <canvas
      id="specks"
      width={glow.width}
      height={@rows}
      role="img"
      aria-label="Every record, day by day"
    ></canvas>
    <svg viewBox="0 0 1000 {@count}" preserveAspectRatio="none" aria-hidden="true">
      for prayer in prayers { <path class="line {prayer.name}" d={prayer_line(prayer)}/> }
    </svg>
    for index, name in landmarks() key index {
      <span class="landmark" style.top="{100.0 * F64(index) / F64(@count)}%">{name}</span>
    }
  </div>
}

fn landmarks() -> Map<Int, Text> {
  var found = Map<Int, Text>()
  for index in 0..explore.shown_days.size {
    if landmark(explore.shown_days, index) is some(name) { found[index] = name }
  }

  found
}
