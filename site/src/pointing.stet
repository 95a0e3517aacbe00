// What a press or a drag on the picture does.
import ./framing
import ./grips
import ./journey
import ./on_show
import ./paint/fittings
import ./paint/halo
import ./rules/ride { first_singer }
import ./rules/rose
import ./rules/sun
import ./second_press
import ./trail

pub fn press(event: PointerEvent) {
  if event.button != 0 { return }
  match trail.screen {
    :bus => press_bus(event)
    :terminus | :opened(_) => press_rose(event)
    :nave => {}
  }
}

fn press_bus(event: PointerEvent) {
  if second_press.is_dropped(event) { return }
  spot = framing.bus_view.spot(event)
  if journey.stage == :depot
      and halo.pane_at(spot.minus(framing.plan.face(first_singer))) is some(at) {
    journey.raise_pane(at, 1)
  } else if fittings.is_on_bell(framing.plan, spot) {
    journey.ring_bell()
  } else {
    grips.hold(:picture(event.id))
    move(event)
  }
}

fn press_rose(event: PointerEvent) {
  trail.pick(rose.version_at(on_show.roundels, framing.rose_view.spot(event)) else return)
}

pub fn move(event: PointerEvent) {
  if grips.has(:picture(event.id)) {
    journey.aim_sun(sun.bearing_nearest(framing.plan, framing.bus_view.spot(event)))
  }
}

pub fn release(event: PointerEvent) { grips.release(:picture(event.id)) }
