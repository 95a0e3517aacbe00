// Everybody aboard, and the light that they throw on each other.
import browser
import ../rules/cabin { Cabin }
import ../rules/light { Light }
import ../rules/passenger { Passenger }
import ../rules/plan { Plan, seat_count }
import ../rules/point { Point }
import ../rules/ride { Ride }
import ./layer { Pen, placed }
import ./motion { Pulse }
import ./sitter { Sitter }
import ./sunlight

const long_ago_ms = -60_000

pub type Congregation { plan: Plan, scale: F64, sitters: Map<Passenger, Sitter> = Map() }

pub fn Congregation.new(plan: Plan, scale: F64) -> Congregation { Congregation { plan, scale } }

// Glazes whoever has boarded or begun to hum since the last frame, and forgets those who have gone.
pub fn Congregation.follow(edit self, ride: Ride, now_ms: Int) {
  // After a resize everyone is glazed afresh, but they haven't just caught the tune.
  since_ms = if @sitters.is_empty() { long_ago_ms } else { now_ms }
  present = ride.cabin.seats + ride.leavers.map(leaver => leaver.seat)
  @sitters.retain((passenger, _) => present.any(seat => seat.passenger == passenger))
  for seat in present {
    if not @sitters.has(seat.passenger) {
      @sitters[seat.passenger] = Sitter(seat.passenger, @scale)
    }

    if seat.version() is some(number) {
      @sitters[seat.passenger].take_up(ride.cabin.lineage.versions[number], since_ms)
    }
  }
}

pub fn Congregation.paint(self, pen: Pen, ride: Ride, pulse: Pulse) {
  for at, seat in ride.cabin.seats {
    placed(pen, @plan.face(at), () => @sitters[seat.passenger].paint(pen, seat.mood, pulse))
  }

  if ride.light(@plan) is some(light) { @paint_light(pen, ride.cabin, light) }
  for at, seat in ride.cabin.seats {
    placed(pen, @plan.face(at), () => @sitters[seat.passenger].paint_halo(pen, pulse))
  }
}

fn Congregation.paint_light(self, pen: Pen, cabin: Cabin, light: Light) {
  hummers = cabin.seats.count(seat => seat.version() is not none)
  pen.save()
  for at, seat in cabin.seats {
    song = @sitters[seat.passenger].song else continue
    patch = light.patch(at)
    pen.global_alpha = 1.0 / F64(hummers).pow(0.65)
    sunlight.ray(pen, light.sun, @plan.face(at))
    pen.global_alpha = @strength_at(cabin, patch)
    sunlight.beam(pen, song.version.tune, @plan.face(at), patch)
    placed(pen, patch, () => {
      pen.global_alpha *= 0.56
      song.patch.draw(pen)
      pen.global_composite_operation = :lighter
      pen.global_alpha *= 0.65
      song.patch.draw(pen)
    })
  }

  pen.restore()
}

// A patch pales on somebody who's already humming, where it does nothing but hide their halo.
fn Congregation.strength_at(self, cabin: Cabin, patch: Point) -> F64 {
  var strength = 1.0
  for at in 0..seat_count {
    if cabin.seats[at].version() is none { continue }
    strength = min(strength, @plan.distance_from_passenger(at, patch) / 70.0)
  }

  max(strength, 0.42)
}
