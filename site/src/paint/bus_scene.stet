// Paints one frame of the ride, from the sky forward.
import browser
import ../rules/plan { Plan }
import ../rules/ride { Ride, arrival_ms }
import ../rules/sun
import ../viewport { Viewport }
import ./city
import ./coachwork
import ./congregation { Congregation }
import ./fittings
import ./glazier { fill, glow }
import ./layer { Layer, Pen, placed }
import ./motion { Pulse, ease, long_ago_ms, progress }
import ./shapes
import ./sunlight
import ./tint

const units_per_ms = 0.13

pub type BusScene {
  pub readonly plan: Plan,
  pub readonly viewport: Viewport,
  sky: Layer,
  street: Layer,
  body: Layer,
  wheel: Layer,
  bell: Layer,
  sun: Layer,
  congregation: Congregation,
}

pub fn BusScene.new(plan: Plan, viewport: Viewport) -> BusScene {
  BusScene {
    plan,
    viewport,
    sky: city.sky(plan, viewport),
    street: city.street(plan, viewport.scale),
    body: coachwork.body(plan, viewport.scale),
    wheel: coachwork.wheel(viewport.scale),
    bell: fittings.bell(viewport.scale),
    sun: sunlight.face(viewport.scale),
    congregation: Congregation(plan, viewport.scale),
  }
}

pub fn BusScene.paint(edit self, pen: Pen, ride: Ride, pulse: Pulse) {
  sun_spot = sun.place(@plan, ride.sun.bearing)
  @paint_bus(pen, F64(ride.road_ms) * units_per_ms)
  fittings.paint_bell(pen, @plan, @bell, pulse.now_ms - (pulse.bell_rung_ms else long_ago_ms))
  fittings.paint_blind(pen, @plan, ride)
  glow(pen, sun_spot, 330.0, tint.gilt, 0.7)
  @congregation.follow(ride, pulse.now_ms)
  @congregation.paint(pen, ride, pulse)
  placed(pen, sun_spot, () => @sun.draw(pen))
  if ride.stage == :arriving { @paint_arrival(pen, ride) }
}

// The bus fades into the dark, and leaves its tunes to gather where the rose will open.
fn BusScene.paint_arrival(self, pen: Pen, ride: Ride) {
  share = progress(ride.stage_ms, arrival_ms)
  area = @viewport.area
  pen.global_alpha = ease(share)
  fill(pen, shapes.box(area.left, area.top, area.width, area.height), tint.lead)
  pen.global_alpha = 1
  @congregation.paint_gathering(pen, ride.cabin, share)
}

fn BusScene.paint_bus(self, pen: Pen, distance: F64) {
  @sky.draw(pen)
  city.slide(pen, @street, @viewport.area, distance)
  @body.draw(pen)
  for axle in coachwork.axles(@plan) {
    placed(pen, axle, () => {
      pen.rotate(distance / coachwork.wheel_radius)
      @wheel.draw(pen)
    })
  }
}
