// The labels along the time axis, which the curve and the day-by-day picture share.
import ../rules/axis { Axis }
import ../rules/spans { Span }
import ../words

// `percent` is how far across the axis it is. A narrow screen shows only the major ones.
pub data Tick { percent: F64, label: Text, is_prayer: Bool, is_major: Bool }

// Labels keep this far from the ends of a lane, where they would run into their neighbors.
const margin_minutes = 30

pub fn percent_of(time_axis: Axis, place: Int) -> F64 {
  (100.0 * F64(place) / F64(time_axis.length())).round_to(3)
}

pub fn ticks(time_axis: Axis) -> List<Tick> {
  var found = List<Tick>(), left = 0
  step = if time_axis.lanes.size > 1 { 90 } else { 120 }
  for lane in time_axis.lanes {
    for offset in lane.from + margin_minutes..=lane.to - margin_minutes {
      if offset % step != 0 { continue }
      found.push(Tick {
        percent: percent_of(time_axis, left + offset - lane.from),
        label: label(lane, offset),
        is_prayer: offset == 0,
        is_major: offset % 240 == 0,
      })
    }

    left += lane.minutes()
  }

  found
}

fn label(lane: Span, offset: Int) -> Text {
  if lane.anchor == :midnight { return words.clock(offset) }
  if offset == 0 { lane.anchor.label } else { words.signed(offset) }
}

pub view Ruler(time_axis: Axis) {
  <div class="ruler" class.crowded={time_axis.lanes.size > 1}>
    for i, tick in ticks(time_axis) key i {
      <span
        class.prayer={tick.is_prayer}
        class.minor={not tick.is_major}
        style.left="{tick.percent}%"
      >
        {tick.label}
      </span>
    }
  </div>
}
