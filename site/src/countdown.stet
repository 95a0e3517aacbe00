// The countdown at the terminus, after which the next ride begins by itself.
import browser
import ./journey

const layover_ms = 30_000

var is_staying = false

live seconds_left: Int? = if not journey.has_arrived or @is_staying {
  none
} else {
  (layover_ms - journey.ride.stage_ms).ceil_div(1000)
}

pub live is_up = @seconds_left is some(seconds) and seconds <= 0

// Keeps the next ride from beginning by itself. Before the terminus, it does nothing.
pub fn stay() {
  if journey.has_arrived { @is_staying = true }
}

pub fn reset() { @is_staying = false }

pub view Countdown() {
  <p class="hint countdown">
    if @seconds_left is some(seconds) {
      <span role="timer">"Next ride in {seconds} s."</span>
      " "
      <button class="link" on.click={stay()}>"Stay"</button>
    } else {
      "The bus will wait."
    }
  </p>
}

// A window can be too small for any layout, and a rose is never thrown away without warning.
pub fn stay_unless_in_view() {
  if not is_in_view(document.element("p.countdown")) { stay() }
}

// The visual viewport is the part of the window that's left after a pinch.
fn is_in_view(part: Element) -> Bool {
  seen = window.visual_viewport else return false
  box = part.get_bounding_client_rect()
  seen.offset_left <= box.left
    and box.right <= seen.offset_left + seen.width
    and seen.offset_top <= box.top
    and box.bottom <= seen.offset_top + seen.height
}
