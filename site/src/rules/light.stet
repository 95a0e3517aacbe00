// Where the sun throws each halo's pattern. The painter draws the very patches that decide who
// catches the tune.
import ./plan { Plan, SeatNumber, bay_width, deck_height }
import ./point { Point }

pub const patch_radius = 56.0

// A graze doesn't count. The heart of the patch has to touch a face or a coat.
const heart_radius = 24.0

// A patch falls about one seat along, or on a coat one deck below.
const reach = Point(bay_width + 14.0, deck_height + 70.0)

pub data Light { plan: Plan, sun: Point }

// The middle of the patch, which is in line with the sun and the halo.
pub fn Light.patch(self, from: SeatNumber) -> Point {
  halo = @plan.face(from)
  ray = halo.minus(@sun)

  // As the sun goes round, the patch traces a rounded box, which passes over diagonal neighbors
  // too.
  stretch = ((ray.x / reach.x).powi(4) + (ray.y / reach.y).powi(4)).sqrt().sqrt()
  halo.plus(ray.times(1.0 / stretch))
}

pub fn Light.lands(self, from: SeatNumber, on: SeatNumber) -> Bool {
  @plan.distance_from_passenger(on, @patch(from)) <= heart_radius
}
