// Where the sun throws each halo's pattern. The painter draws the very patches that decide who
// catches the tune.
import ./plan { Plan, SeatNumber, bay_width, deck_height }
import ./point { Point }

pub const patch_radius = 56.0

// A graze doesn't count. The heart of the patch has to touch a face or a coat.
const heart_radius = 24.0

// A patch falls about one seat along, or on a coat one deck below.
const reach = Point(bay_width + 14.0, deck_height + 70.0)

pub data Light { plan: Plan, sun: Point }

// The middle of the patch, which is in line with the sun and the halo.
pub fn Light.patch(self, from: SeatNumber) -> Point {
  halo = @plan.face(from)
  ray = halo.minus(@sun)

  // As the sun goes round, the patch traces a rounded box, which passes over diagonal neighbors
  // too.
  stretch = ((ray.x / reach.x).powi(4) + (ray.y / reach.y).powi(4)).sqrt().sqrt()
  halo.plus(ray.times(1.0 / stretch))
}

pub fn Light.lands(self, from: SeatNumber, on: SeatNumber) -> Bool {
  // How far the middle of the patch is from the line between a passenger's face and their lap.
  spec across = @patch(from).x - @plan.face(on).x
  spec down = @patch(from).y - @plan.face(on).y
  spec beyond = if down < 0.0 { down } else if down <= 115.0 { 0.0 } else { down - 115.0 }

  // A patch is 56 in radius. To within 1, it lands on somebody just when it reaches that line. The
  // numbers are written out, so that the code's can't drift from the painted figure unnoticed.
  claim if result { across * across + beyond * beyond <= 57.0 * 57.0 }
  claim if across * across + beyond * beyond <= 55.0 * 55.0 { result }

  @plan.distance_from_passenger(on, @patch(from)) <= heart_radius
}
