// Where the sun throws each halo's pattern. The painter draws the very patches that decide who
// catches the tune.
import ./plan { Plan, SeatNumber, bay_width, deck_height, distance_from_figure, gap_from_box }
import ./point { Point }

pub const patch_radius = 56.0

// A graze doesn't count. The heart of the patch has to touch a face or a coat.
const heart_radius = 24.0

// A patch falls about one seat along, or on a coat one deck below.
const reach = Point(bay_width + 14.0, deck_height + 70.0)

pub data Light { plan: Plan, sun: Point }

// The middle of the patch, which is in line with the sun and the halo.
pub fn Light.patch(self, from: SeatNumber) -> Point {
  halo = @plan.face(from)
  ray = halo.minus(@sun)

  // As the sun goes round, the patch traces a rounded box, which passes over diagonal neighbors
  // too.
  stretch = ((ray.x / reach.x).powi(4) + (ray.y / reach.y).powi(4)).sqrt().sqrt()
  halo.plus(ray.times(1.0 / stretch))
}

pub fn Light.lands(self, from: SeatNumber, on: SeatNumber) -> Bool {
  // Where the middle of the patch is, from the middle of the passenger's face.
  spec across = @patch(from).x - @plan.face(on).x
  spec down = @patch(from).y - @plan.face(on).y

  // To within 1, a patch lands on somebody just when its heart of 24 touches their figure.
  claim if result { is_near_figure(across, down, 25.0) }
  claim if is_near_figure(across, down, 23.0) { result }

  is_heart_on(@patch(from).minus(@plan.face(on)))
}

// The prover gets lost if it has to follow the patch's own formula too.
fn is_heart_on(offset: Point) -> Bool {
  claim if result { is_near_figure(offset.x, offset.y, 25.0) }
  claim if is_near_figure(offset.x, offset.y, 23.0) { result }

  distance_from_figure(offset) <= heart_radius
}

// A figure is a head and trunk, a pair of sleeves, and a pair of knees. The numbers are written
// out, so that the code's can't drift from the painted figure unnoticed.
spec fn is_near_figure(across: F64, down: F64, gap: F64) -> Bool {
  gap_from_box(across, down, 0.0, 0.0, 115.0) <= 32.0 + gap
    or gap_from_box(across, down, 16.0, 76.0, 98.0) <= 45.0 + gap
    or gap_from_box(across, down, 52.0, 115.0, 163.0) <= gap
}
