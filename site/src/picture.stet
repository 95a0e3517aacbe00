// The canvas, and the loop that moves the ride on and paints it.
import browser
import ./framing
import ./glasswork { Glasswork }
import ./grips
import ./journey
import ./narration
import ./on_show
import ./paint/layer { Pen }
import ./paint/recovery
import ./pointing
import ./rules/cabin { longest_frame_ms }
import ./trail

live description = if trail.screen.has_rose() {
  narration.rose_picture(on_show.lineage)
} else {
  narration.bus_picture(journey.ride)
}

pub view Picture() {
  <canvas
    id="picture"
    role="img"
    aria-label={@description}
    aria-hidden={trail.screen == :nave}
    class.holding={grips.is_sun_held}
    on.mount={await animate(element)}
    on.pointerdown={pointing.press(event)}
    on.pointermove={pointing.move(event)}
    on.pointerup={pointing.release(event)}
    on.pointercancel={pointing.release(event)}
  ></canvas>
}

// The ride only moves on when a frame is painted, so nothing is caught while the tab is hidden or
// the browser can't draw.
fn animate(canvas: HTMLCanvasElement) {
  claim before journey.advance(_, _) { last recovery.can_draw(_) returned true }

  pen = canvas.get_context("2d", alpha: false) else return
  var glass = Glasswork()
  var last_frame = (await Window.next_frame()).round()
  loop {
    now = (await Window.next_frame()).round()
    frame_ms = (now - last_frame).to_int_clamped(low: 0, high: longest_frame_ms)
    last_frame = now
    if recovery.is_wiped(pen) { journey.look_away() }
    if not recovery.can_draw(pen) { continue }
    framing.resize(canvas)
    had_arrived = journey.has_arrived
    journey.advance(framing.plan, frame_ms)

    // The page is about to change its layout, and the canvas its size.
    if journey.has_arrived != had_arrived { continue }
    paint(pen, edit glass)
  }
}

// A frame that has to be glazed again wasn't all there to be seen, which breaks a listener's
// second.
fn paint(pen: Pen, edit glass: Glasswork) {
  if recovery.paints_whole(() => glass.paint(pen)) { return }
  journey.look_away()
  glass = Glasswork()
  glass.paint(pen)
}
