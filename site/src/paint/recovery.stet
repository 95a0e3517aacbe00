// How every picture comes back after the browser restarts its graphics.
//
// A restart wipes every canvas, and for a while none can be drawn on. That includes the layers,
// which are off the screen, and are found to be blank only as they're drawn. So `Layer.draw` counts
// them here, and `paints_whole` tells its caller to throw its layers away and glaze them again.
//
// - The big picture is painted in every frame anyway. Its loop in picture.stet skips frames until
//   `can_draw`, and then paints by `paints_whole`.
// - A small window in the nave is painted only once, so `keep_showing` waits for the next restart.
// - A save paints nothing. `until_repainted` holds it back until the big picture's loop has.
import browser
import ../viewport { Viewport }
import ./layer { Layer, Pen, look_through }

// How often a layer has been drawn after the browser wiped it.
var blanks_drawn = 0

// It's false while the browser restarts its graphics. Some browsers can't be asked.
pub fn can_draw(pen: Pen) -> Bool {
  is_lost = pen.is_context_lost() catch _ { false }
  not is_lost
}

// A restart wipes every canvas, and resets its pen. Any pen that has painted here has round joins.
pub fn is_wiped(pen: Pen) -> Bool { not can_draw(pen) or pen.line_join != :round }

// Each layer calls this with its own pen, as it's drawn.
pub fn count_if_blank(pen: Pen) {
  if is_wiped(pen) { @blanks_drawn += 1 }
}

// Paints, and returns false if that drew a layer which has been wiped.
pub fn paints_whole(paint: fn()) -> Bool {
  before = @blanks_drawn
  paint()
  @blanks_drawn == before
}

// Draws `glass` on the canvas, and again after each restart. `discard` is called if it was blank,
// and `glass` then has to give a new layer.
pub fn keep_showing(
  canvas: HTMLCanvasElement,
  seen: Viewport,
  glass: fn() -> Layer,
  discard: fn(),
) {
  pen = canvas.get_context("2d") else return
  loop {
    shown = await glass()
    look_through(pen, seen)
    if paints_whole(() => shown.draw(pen)) {
      _ = await canvas.next_contextrestored()
    } else {
      discard()
      _ = await Window.next_frame()
    }
  }
}

// Waits while a canvas is wiped. It gives up, and returns false, if that's no longer wanted.
pub fn until_repainted(pen: Pen, is_wanted: fn() -> Bool) -> Bool {
  while is_wiped(pen) {
    _ = await Window.next_frame()
    if not is_wanted() { return false }
  }

  true
}
