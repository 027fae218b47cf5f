// A slider for a range of floors, which a finger can scroll the page from.
import browser
import widgets/range_slider { Range, Slider }

// How many pixels a finger may slip in a tap.
const slip = 8.0

// Where a finger landed, and whether the page was still gliding from an earlier swipe.
data Landing { x: F64, y: F64, is_gliding: Bool }

// Whether the finger only stopped the page, or went mostly up or down.
fn Landing.is_for_scrolling(self, lift: PointerEvent) -> Bool {
  (across, down) = ((lift.client_x - @x).abs(), (lift.client_y - @y).abs())
  (@is_gliding and across < slip) or (down >= slip and down > 2.0 * across)
}

// A thumb jumps to a finger as it lands, before anyone can tell what the finger is for. If that
// turns out to be scrolling, this puts the range back, and the browser then reports no change.
pub view FloorSlider(edit range: Range, last: Int) {
  var is_gliding = false
  var fingers = Map<Int, Landing>()
  var settled = @range

  fn watch_scrolling() {
    document.on_scroll(_ => @is_gliding = true, capture: true)
    document.on_scrollend(_ => @is_gliding = false, capture: true)
  }

  fn land(event: PointerEvent) {
    if not event.touch and not event.pen { return }
    if @fingers.is_empty() { @settled = @range }
    @fingers[event.id] = Landing { x: event.client_x, y: event.client_y, is_gliding: @is_gliding }
  }

  fn lift(event: PointerEvent) {
    landing = @fingers.swap_remove(event.id) else return
    if landing.is_for_scrolling(event) { @range = @settled } else { @settled = @range }
  }

  <Slider
    aria-label="Floors"
    low_label="Lowest floor"
    high_label="Highest floor"
    min={1}
    max={last}
    value={edit @range}
    on.mount={watch_scrolling()}
    on.pointerdown={land(event)}
    on.pointerup={lift(event)}
    on.pointercancel={if @fingers.swap_remove(event.id) is not none { @range = @settled }}
  />
}
