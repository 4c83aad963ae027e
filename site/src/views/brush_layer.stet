// The sheet over the charts that hears the pointer, and the band that shows the brush.
import ../brush
import ../explore
import ./ruler { percent_of }

pub view BrushLayer() {
  <div
    class="brush-layer"
    on.pointerdown={brush.press(event)}
    on.pointermove={brush.move(event)}
    on.pointerup={brush.release(event)}
    on.pointercancel={brush.cancel_drag()}
  >
    // On another clock's axis the span has no one place, so only its lit records show it.
    if brush.span is some(span) and explore.time_axis.extent_of(span) is some((left, right)) {
      <div
        class="band"
        style.left="{percent_of(explore.time_axis, left)}%"
        style.width="{percent_of(explore.time_axis, right - left)}%"
      ></div>
    }
  </div>
}
