// The picture's size, and what a canvas of that size shows of each scene.
import browser
import ./journey
import ./rules/point { Point }
import ./viewport

// A sliver of a canvas would show an endless sky, which would take as long to glaze.
const fewest_pixels = 120.0

const settling_ms = 200

// The canvas's size in the screen's own pixels.
var pixels = Point(1.0, 1.0)
var resized_ms = 0

// It's false while the window is being resized.
pub live has_settled = journey.now_ms - @resized_ms > settling_ms

pub live plan = viewport.plan_for(@pixels)
pub live bus_view = viewport.of_bus(@pixels)
pub live rose_view = viewport.of_rose(@pixels)

pub fn resize(canvas: HTMLCanvasElement) {
  density = min(window.device_pixel_ratio, 2.0)
  width = max((F64(canvas.client_width) * density).round(), fewest_pixels)
  height = max((F64(canvas.client_height) * density).round(), fewest_pixels)
  if @pixels == Point(width, height) { return }
  @pixels = Point(width, height)
  @resized_ms = journey.now_ms
  canvas.width = width
  canvas.height = height
}
