// Paints one frame of the ride, from the sky forward.
import browser
import ../rules/cabin { Seat }
import ../rules/passenger { Passenger }
import ../rules/plan { Plan, seat_count }
import ../rules/ride { Ride }
import ../viewport { Viewport }
import ./city
import ./coachwork
import ./figure
import ./head { Expression }
import ./layer { Layer, Pen, placed }

const units_per_ms = 0.13

pub type BusScene {
  plan: Plan,
  pub readonly viewport: Viewport,
  sky: Layer,
  street: Layer,
  body: Layer,
  wheel: Layer,
  figures: Map<Passenger, Layer> = Map(),
}

pub fn BusScene.new(plan: Plan, viewport: Viewport) -> BusScene {
  BusScene {
    plan,
    viewport,
    sky: city.sky(plan, viewport),
    street: city.street(plan, viewport.scale),
    body: coachwork.body(plan, viewport.scale),
    wheel: coachwork.wheel(viewport.scale),
  }
}

pub fn BusScene.paint(edit self, pen: Pen, ride: Ride, now_ms: Int) {
  layer.look_through(pen, @viewport)
  @paint_bus(pen, F64(ride.road_ms) * units_per_ms)
  @forget_absent(ride)
  for at in 0..seat_count {
    placed(pen, @plan.face(at), () => @paint_passenger(pen, ride.cabin.seats[at], now_ms))
  }
}

fn BusScene.paint_bus(self, pen: Pen, distance: F64) {
  @sky.draw(pen)
  city.slide(pen, @street, @viewport.area, distance)
  @body.draw(pen)
  for axle in coachwork.axles(@plan) {
    placed(pen, axle, () => {
      pen.rotate(distance / coachwork.wheel_radius)
      @wheel.draw(pen)
    })
  }
}

fn BusScene.forget_absent(edit self, ride: Ride) {
  if @figures.size <= seat_count or ride.stage == :stopped { return }
  @figures.retain((passenger, _) => ride.cabin.seats.any(seat => seat.passenger == passenger))
}

fn BusScene.paint_passenger(edit self, pen: Pen, seat: Seat, now_ms: Int) {
  if not @figures.has(seat.passenger) {
    @figures[seat.passenger] = figure.of(seat.passenger, @viewport.scale)
  }

  @figures[seat.passenger].draw(pen)
  head.express(pen, expression(seat, now_ms))
}

fn expression(seat: Seat, now_ms: Int) -> Expression {
  // Everyone fidgets to a clock of their own.
  own_ms = now_ms + seat.passenger.ticket * 1730
  match seat.mood {
    :quiet if own_ms % 4700 < 140 => :blinking
    :quiet => :bored((3.0 * (F64(own_ms) / 1500.0).sin()).clamp(-1.0, 1.0))
    :listening(_, _) => :startled
    :humming(_) => :singing(1.0)
  }
}
