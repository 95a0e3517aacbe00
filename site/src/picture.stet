// The canvas, and the loop that moves the ride on and paints it.
import browser
import ./grips
import ./journey
import ./narration
import ./on_show
import ./paint/bus_scene { BusScene }
import ./paint/fittings
import ./paint/halo
import ./paint/layer { Layer, Pen, look_through }
import ./paint/motion { Pulse }
import ./paint/rose_scene { RoseScene }
import ./paint/tracery
import ./rules/cabin { longest_frame_ms }
import ./rules/point { Point }
import ./rules/ride { first_singer, rose_ms }
import ./rules/rose
import ./rules/sun
import ./second_press
import ./song
import ./trail
import ./viewport { Viewport }

// A sliver of a canvas would show an endless sky, which would take as long to glaze.
const fewest_pixels = 120.0

// The canvas's size in the screen's own pixels.
var pixels = Point(1.0, 1.0)
var resized_ms = 0

// Glazing is slow, so the old glass is stretched for as long as the window is being resized.
live has_settled = journey.now_ms - @resized_ms > 200

live plan = viewport.plan_for(@pixels)
live bus_view = viewport.of_bus(@pixels)
live rose_view = viewport.of_rose(@pixels)
live roundels = rose.assemble(on_show.lineage)

live description = if trail.screen.has_rose() {
  narration.rose_picture(on_show.lineage)
} else {
  narration.bus_picture(journey.ride)
}

pub view Picture() {
  <canvas
    id="picture"
    role="img"
    aria-label={@description}
    aria-hidden={trail.screen == :nave}
    class.holding={grips.is_sun_held}
    on.mount={await animate(element)}
    on.pointerdown={press(event)}
    on.pointermove={move(event)}
    on.pointerup={release(event)}
    on.pointercancel={release(event)}
  ></canvas>
}

fn press(event: PointerEvent) {
  if event.button != 0 { return }
  match trail.screen {
    :bus => press_bus(event)
    :terminus | :opened(_) => press_rose(event)
    :nave => {}
  }
}

fn press_rose(event: PointerEvent) {
  trail.pick(rose.version_at(@roundels, @rose_view.spot(event)) else return)
}

fn press_bus(event: PointerEvent) {
  if second_press.is_dropped(event) { return }
  spot = @bus_view.spot(event)
  if journey.stage == :depot and halo.pane_at(spot.minus(@plan.face(first_singer))) is some(at) {
    journey.raise_pane(at, 1)
  } else if fittings.is_on_bell(@plan, spot) {
    journey.ring_bell()
  } else {
    grips.hold(:picture(event.id))
    move(event)
  }
}

fn move(event: PointerEvent) {
  if grips.has(:picture(event.id)) {
    journey.aim_sun(sun.bearing_nearest(@plan, @bus_view.spot(event)))
  }
}

fn release(event: PointerEvent) { grips.release(:picture(event.id)) }

// What has been glazed for each screen.
data Glasswork { bus: BusScene? = none, flower: RoseScene? = none, wall: (Viewport, Layer)? = none }

// The ride only moves on when a frame is painted, so nothing is caught while the tab is hidden or
// the browser can't draw.
fn animate(canvas: HTMLCanvasElement) {
  claim before journey.advance(_, _) { last layer.can_draw(_) returned true }

  pen = canvas.get_context("2d", alpha: false) else return
  var glasswork = Glasswork {}
  var last_frame = (await Window.next_frame()).round()
  loop {
    now = (await Window.next_frame()).round()
    frame_ms = (now - last_frame).to_int_clamped(low: 0, high: longest_frame_ms)
    last_frame = now
    if layer.is_wiped(pen) { journey.look_away() }
    if not layer.can_draw(pen) { continue }
    resize(canvas)
    had_arrived = journey.has_arrived
    journey.advance(@plan, frame_ms)

    // The page is about to change its layout, and the canvas its size.
    if journey.has_arrived != had_arrived { continue }
    if not layer.paints_whole(() => paint(pen, edit glasswork)) {
      journey.look_away()
      glasswork = Glasswork {}
      paint(pen, edit glasswork)
    }
  }
}

fn paint(pen: Pen, edit glasswork: Glasswork) {
  match trail.screen {
    :bus => {
      glasswork.flower = none
      paint_bus(pen, edit glasswork.bus)
    }
    :terminus => paint_rose(pen, edit glasswork.flower, journey.ride.stage_ms)
    // An opened rose has assembled already.
    :opened(_) => paint_rose(pen, edit glasswork.flower, rose_ms + journey.now_ms)
    :nave => paint_nave(pen, edit glasswork.wall)
  }
}

fn paint_bus(pen: Pen, edit glazed: BusScene?) {
  if glazed?.plan != @plan or (glazed?.viewport != @bus_view and @has_settled) {
    glazed = BusScene(@plan, @bus_view)
  }

  look_through(pen, @bus_view)
  if edit glazed is some(scene) { scene.paint(pen, journey.ride, pulse()) }
}

fn paint_rose(pen: Pen, edit glazed: RoseScene?, age_ms: Int) {
  if glazed?.lineage != on_show.lineage or (glazed?.viewport != @rose_view and @has_settled) {
    glazed = RoseScene(on_show.lineage, @roundels, @rose_view)
  }

  look_through(pen, @rose_view)
  ancestry = on_show.lineage.ancestry(on_show.featured)
  if glazed is some(scene) { scene.paint(pen, age_ms, ancestry, pulse()) }
}

fn paint_nave(pen: Pen, edit glazed: (Viewport, Layer)?) {
  if glazed is none or (glazed?.0 != @rose_view and @has_settled) {
    glazed = (@rose_view, tracery.bare_wall(@rose_view))
  }

  look_through(pen, @rose_view)
  if glazed is some((_, wall)) { wall.draw(pen) }
}

fn pulse() -> Pulse {
  Pulse {
    now_ms: journey.now_ms,
    pane: song.note?.0,
    loudness: song.note?.1 else 0.0,
    bell_rung_ms: journey.bell_rung_ms,
  }
}

fn resize(canvas: HTMLCanvasElement) {
  density = min(window.device_pixel_ratio, 2.0)
  width = max((F64(canvas.client_width) * density).round(), fewest_pixels)
  height = max((F64(canvas.client_height) * density).round(), fewest_pixels)
  if @pixels == Point(width, height) { return }
  @pixels = Point(width, height)
  @resized_ms = journey.now_ms
  canvas.width = width
  canvas.height = height
}
