// The brushed span, and the gesture that draws it. The span keeps its own anchor, so it holds the
// same records when the alignment changes.
import ./explore
import ./rules/filter { within }
import ./rules/peaks
import ./rules/profile
import ./rules/spans { Span }
import ./rules/hotel { Day }

// `start` is a share of the chart's width, and `earlier` is put back if the drag is interrupted.
data Drag { pointer: Int, start: F64, earlier: Span?, has_moved: Bool = false }

// A press that wanders less than this many pixels is a click.
const click_slack = 4.0

pub var span: Span? = none
var drag: Drag? = none

// Every day, with only its brushed records. No other filter has been applied.
pub live days = days_in(@span)

// What's below the chart waits for a drag to end, so that the drag itself stays quick.
pub live settled_span = if @drag is some(held) { held.earlier } else { @span }
pub live settled_days = days_in(@settled_span)

fn days_in(brushed: Span?) -> List<Day> { within(explore.days, brushed else return explore.days) }

pub fn set(to: Span?) {
  @drag = none
  @span = to
}

pub fn press(event: PointerEvent) {
  is_second_finger = @drag is some(held) and held.pointer != event.id
  if event.button != 0 or is_second_finger { return }
  @drag = Drag { pointer: event.id, start: event.x / event.width, earlier: @span }
}

pub fn move(event: PointerEvent) {
  held = copy (@drag else return)
  if held.pointer != event.id { return }
  if not held.has_moved and (event.x - held.start * event.width).abs() < click_slack { return }
  @drag = Drag { ..held, has_moved: true }
  @span = explore.time_axis.span_between(place_at(held.start), place_at(event.x / event.width))
}

pub fn release(event: PointerEvent) {
  held = copy (@drag else return)
  if held.pointer != event.id { return }
  @drag = none
  if held.has_moved { return }
  counts = profile.count_by_slot(explore.shown_days, explore.alignment)
  @span = peaks.around(counts, explore.time_axis.slot_at(place_at(held.start)))
}

pub fn cancel_drag() {
  if @drag.take() is some(held) { @span = held.earlier }
}

pub fn escape() {
  if @drag is none { @span = none } else { cancel_drag() }
}

fn place_at(share: F64) -> Int {
  (share * F64(explore.time_axis.length())).floor().to_int_clamped()
}
