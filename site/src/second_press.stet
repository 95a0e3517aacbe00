// The second half of a double press can land on a screen that the first half has only just brought
// up. Stet drops it only if it's a click, and the slider and the picture don't wait for one.
import browser
import ./rules/point { Point }

const double_press_ms = 400.0

// Presses are timed by their events, since the page may be busy glazing while they wait their turn.
data FirstPress { ms: F64, spot: Point, reach: F64 }

var first: FirstPress? = none
var is_latest_dropped = false

fn spot_of(event: PointerEvent) -> Point { Point(event.client_x, event.client_y) }

// A press that begins just after this click, and within `reach` pixels of it, is to do nothing.
pub fn drop_after(click: PointerEvent, reach: F64 = F64.infinity()) {
  @first = FirstPress { ms: click.time_stamp, spot: spot_of(click), reach }
}

pub fn is_dropped(down: PointerEvent) -> Bool {
  click = @first else return false
  down.time_stamp - click.ms < double_press_ms and spot_of(down).distance(click.spot) <= click.reach
}

pub fn notice(down: PointerEvent) { @is_latest_dropped = is_dropped(down) }

// Keeps the rest of a dropped press from every control, for as long as the caller is shown.
pub fn guard_controls() {
  window.on_mousedown(event => stop_if_dropped(event), capture: true)
  window.on_touchstart(event => stop_if_dropped(event), capture: true, passive: false)

  // A key's click has no count, and is no part of the latest press.
  window.on_click(event => if event.detail > 0 { stop_if_dropped(event) }, capture: true)
}

fn stop_if_dropped(event: Event) {
  if not @is_latest_dropped { return }
  event.prevent_default()
  event.stop_propagation()
}
