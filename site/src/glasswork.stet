// Paints whichever screen is showing, from glass that's kept for as long as it fits.
import ./framing
import ./journey
import ./on_show
import ./paint/bus_scene { BusScene }
import ./paint/layer { Layer, Pen, look_through }
import ./paint/motion { Pulse }
import ./paint/rose_scene { RoseScene }
import ./paint/tracery
import ./rules/ride { rose_ms }
import ./song
import ./trail
import ./viewport { Viewport }

data Wall { viewport: Viewport, stones: Layer }

// What has been glazed for each screen.
pub type Glasswork { bus: BusScene? = none, rose: RoseScene? = none, wall: Wall? = none }

pub fn Glasswork.new() -> Glasswork { Glasswork {} }

pub fn Glasswork.paint(edit self, pen: Pen) {
  match trail.screen {
    :bus => {
      @rose = none
      @paint_bus(pen, framing.bus_view)
    }
    :terminus => @paint_rose(pen, framing.rose_view, journey.ride.stage_ms)
    // An opened rose has assembled already.
    :opened(_) => @paint_rose(pen, framing.rose_view, rose_ms + journey.now_ms)
    :nave => @paint_wall(pen, framing.rose_view)
  }
}

// Glazing is slow, so the old glass is stretched for as long as the window is being resized.
fn is_stale(glazed_for: Viewport?, wanted: Viewport) -> Bool {
  glazed_for is none or (glazed_for != wanted and framing.has_settled)
}

fn Glasswork.paint_bus(edit self, pen: Pen, seen: Viewport) {
  if @bus?.plan != framing.plan or is_stale(@bus?.viewport, seen) {
    @bus = BusScene(framing.plan, seen)
  }

  look_through(pen, seen)
  if edit @bus is some(scene) { scene.paint(pen, journey.ride, pulse()) }
}

fn Glasswork.paint_rose(edit self, pen: Pen, seen: Viewport, age_ms: Int) {
  if @rose?.lineage != on_show.lineage or is_stale(@rose?.viewport, seen) {
    @rose = RoseScene(on_show.lineage, on_show.roundels, seen)
  }

  look_through(pen, seen)
  ancestry = on_show.lineage.ancestry(on_show.featured)
  if @rose is some(scene) { scene.paint(pen, age_ms, ancestry, pulse()) }
}

fn Glasswork.paint_wall(edit self, pen: Pen, seen: Viewport) {
  if is_stale(@wall?.viewport, seen) {
    @wall = Wall { viewport: seen, stones: tracery.bare_wall(seen) }
  }

  look_through(pen, seen)
  if @wall is some(wall) { wall.stones.draw(pen) }
}

fn pulse() -> Pulse {
  Pulse {
    now_ms: journey.now_ms,
    pane: song.note?.0,
    loudness: song.note?.1 else 0.0,
    bell_rung_ms: journey.bell_rung_ms,
  }
}
