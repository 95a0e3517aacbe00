// Everybody aboard, and the light that they throw on each other.
import browser
import ../rules/cabin { Cabin, Seat }
import ../rules/light { Light }
import ../rules/passenger { Passenger }
import ../rules/plan { Plan, SeatNumber, distance_from_figure, seat_count }
import ../rules/point { Point }
import ../rules/ride { Ride, stop_ms }
import ./glazier { inside }
import ./halo
import ./layer { Layer, Pen, placed }
import ./motion { Pulse, ease, long_ago_ms, progress }
import ./shapes
import ./sitter { Sitter }
import ./sunlight

pub type Congregation { plan: Plan, scale: F64, sitters: Map<Passenger, Sitter> = Map() }

pub fn Congregation.new(plan: Plan, scale: F64) -> Congregation { Congregation { plan, scale } }

// Glazes whoever has boarded or begun to hum since the last frame, and forgets those who have gone.
pub fn Congregation.follow(edit self, ride: Ride, now_ms: Int) {
  // After a resize everyone is glazed afresh, but they haven't just caught the tune.
  since_ms = if @sitters.is_empty() { long_ago_ms } else { now_ms }
  present = ride.cabin.seats + ride.leavers.map(leaver => leaver.seat)
  @sitters.retain((passenger, _) => present.any(seat => seat.passenger == passenger))
  for seat in present {
    if not @sitters.has(seat.passenger) {
      @sitters[seat.passenger] = Sitter(seat.passenger, @scale)
    }

    if seat.version() is some(number) {
      @sitters[seat.passenger].take_up(ride.cabin.lineage.versions[number], since_ms)
    } else {
      @sitters[seat.passenger].fall_silent()
    }
  }
}

pub fn Congregation.paint(self, pen: Pen, ride: Ride, pulse: Pulse) {
  @at_each_seat(pen, ride, seat => @sitters[seat.passenger].paint(pen, seat.mood, pulse))
  if ride.light(@plan) is some(light) { @paint_light(pen, ride.cabin, light) }
  @at_each_seat(pen, ride, seat => @sitters[seat.passenger].paint_halo(pen, pulse))
  if ride.light(@plan) is some(light) { @paint_heard_patches(pen, ride.cabin, light) }
}

fn Congregation.at_each_seat(self, pen: Pen, ride: Ride, paint: fn(Seat)) {
  for at in 0..seat_count {
    (seat, presence) = occupant(ride, at)
    placed(pen, @plan.face(at).plus(Point(0.0, -70.0 * (1.0 - presence))), () => {
      pen.global_alpha = presence
      paint(seat)
    })
  }
}

// Who is seen in a seat, and how solidly. At a stop, leavers ascend, and then newcomers descend.
fn occupant(ride: Ride, at: SeatNumber) -> (Seat, F64) {
  seat = ride.cabin.seats[at]
  if ride.stage != :stopped { return (seat, 1.0) }
  leaver = ride.leavers.first_where(it => it.at == at) else return (seat, 1.0)
  change = 2.0 * progress(ride.stage_ms, stop_ms) - 1.0
  (if change < 0.0 { leaver.seat } else { seat }, ease(change.abs()))
}

fn Congregation.paint_light(self, pen: Pen, cabin: Cabin, light: Light) {
  hummers = cabin.seats.count(seat => seat.version() is not none)
  pen.save()
  for at, seat in cabin.seats {
    song = @sitters[seat.passenger].song else continue
    patch = light.patch(at)
    pen.global_alpha = 1.0 / F64(hummers).pow(0.65)
    sunlight.ray(pen, light.sun, @plan.face(at))
    pen.global_alpha = @strength_at(cabin, patch)
    sunlight.beam(pen, song.version.tune, @plan.face(at), patch)
    if not is_heard(cabin, seat) { paint_patch(pen, song.patch, patch) }
  }

  pen.restore()
}

// A patch that's on a listener never pales, and goes over any ribbon. Halos keep their own colors.
fn Congregation.paint_heard_patches(self, pen: Pen, cabin: Cabin, light: Light) {
  for at, seat in cabin.seats {
    song = @sitters[seat.passenger].song else continue
    if not is_heard(cabin, seat) { continue }
    inside(pen, @clear_of_halos(cabin), () => paint_patch(pen, song.patch, light.patch(at)))
  }
}

fn is_heard(cabin: Cabin, singer: Seat) -> Bool {
  cabin.seats.any(seat => seat.mood is :listening(heard, _) and singer.version() == heard)
}

// The box runs counterclockwise, so each circle cuts a hole in it.
fn Congregation.clear_of_halos(self, cabin: Cabin) -> Text {
  var outline = shapes.box(@plan.size().x, 0.0, -@plan.size().x, @plan.size().y)
  for at, seat in cabin.seats {
    if seat.version() is not none { outline.add(shapes.circle(@plan.face(at), halo.radius)) }
  }

  outline
}

fn paint_patch(pen: Pen, patch: Layer, center: Point) {
  placed(pen, center, () => {
    pen.global_alpha *= 0.56
    patch.draw(pen)
    pen.global_composite_operation = :lighter
    pen.global_alpha *= 0.65
    patch.draw(pen)
  })
}

// A patch pales on somebody who's already humming, where it does nothing but hide their halo.
fn Congregation.strength_at(self, cabin: Cabin, patch: Point) -> F64 {
  var strength = 1.0
  for at in 0..seat_count {
    if cabin.seats[at].version() is none { continue }
    strength = min(strength, distance_from_figure(patch.minus(@plan.face(at))) / 70.0)
  }

  max(strength, 0.42)
}

pub fn Congregation.paint_gathering(self, pen: Pen, cabin: Cabin, share: F64) {
  for at, seat in cabin.seats {
    song = @sitters[seat.passenger].song else continue
    placed(pen, @plan.face(at).toward(@plan.size().times(0.5), share.powi(3)), () => {
      pen.global_alpha = ease(share)
      pen.global_composite_operation = :lighter
      pen.rotate(6.0 * share * share)
      song.patch.draw(pen)
    })
  }
}
