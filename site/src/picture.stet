// The canvas, and the loop that moves the ride on and paints it.
import browser
import ./journey
import ./paint/bus_scene { BusScene }
import ./rules/cabin { longest_frame_ms }
import ./rules/point { Point }
import ./viewport

// The canvas's size in the screen's own pixels.
var pixels = Point(1.0, 1.0)

pub view Picture() {
  <canvas role="img" aria-label="A stained glass bus" on.mount={await animate(element)}></canvas>
}

// The ride only moves on when a frame is painted, so nothing is caught while the tab is hidden.
fn animate(canvas: HTMLCanvasElement) {
  pen = canvas.get_context("2d", alpha: false) else return
  var bus: BusScene? = none
  var last_frame = (await Window.next_frame()).round()
  loop {
    now = (await Window.next_frame()).round()
    resize(canvas)
    plan = viewport.plan_for(@pixels)
    journey.advance(plan, (now - last_frame).to_int_clamped(low: 0, high: longest_frame_ms))
    last_frame = now
    if bus?.viewport != viewport.of_bus(@pixels) { bus = BusScene(plan, viewport.of_bus(@pixels)) }
    if edit bus is some(scene) { scene.paint(pen, journey.ride, journey.now_ms) }
  }
}

fn resize(canvas: HTMLCanvasElement) {
  density = min(window.device_pixel_ratio, 2.0)
  width = max((F64(canvas.client_width) * density).round(), 1.0)
  height = max((F64(canvas.client_height) * density).round(), 1.0)
  if @pixels == Point(width, height) { return }
  @pixels = Point(width, height)
  canvas.width = width
  canvas.height = height
}
