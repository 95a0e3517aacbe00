// Paints one frame of the ride, from the sky forward.
import browser
import ../rules/plan { Plan }
import ../rules/ride { Ride }
import ../viewport { Viewport }
import ./city
import ./coachwork
import ./layer { Layer, Pen, placed }

const units_per_ms = 0.13

pub type BusScene {
  plan: Plan,
  pub readonly viewport: Viewport,
  sky: Layer,
  street: Layer,
  body: Layer,
  wheel: Layer,
}

pub fn BusScene.new(plan: Plan, viewport: Viewport) -> BusScene {
  BusScene {
    plan,
    viewport,
    sky: city.sky(plan, viewport),
    street: city.street(plan, viewport.scale),
    body: coachwork.body(plan, viewport.scale),
    wheel: coachwork.wheel(viewport.scale),
  }
}

pub fn BusScene.paint(edit self, pen: Pen, ride: Ride) {
  layer.look_through(pen, @viewport)
  @paint_bus(pen, F64(ride.road_ms) * units_per_ms)
}

fn BusScene.paint_bus(self, pen: Pen, distance: F64) {
  @sky.draw(pen)
  city.slide(pen, @street, @viewport.area, distance)
  @body.draw(pen)
  for axle in coachwork.axles(@plan) {
    placed(pen, axle, () => {
      pen.rotate(distance / coachwork.wheel_radius)
      @wheel.draw(pen)
    })
  }
}
