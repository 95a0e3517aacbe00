// Where things are in the picture of the bus. The rules and the painting both measure from here.
import ./point { Point }

pub const seat_count = 12
pub const bay_width = 200.0
pub const deck_height = 284.0
pub const face_radius = 32.0

// The sun travels in this much sky, above the bus and on each side of it.
pub const margin = 124.0

// Seats are numbered as words are read, from the back of the top deck.
pub type SeatNumber = Int where 0 <= it < seat_count

// A wide screen gets a double-decker, and an upright one gets the same seats on four decks.
pub table Plan | columns: Int | decks: Int {
  long         | 6            | 2
  tall         | 3            | 4
}

pub fn Plan.bus_front(self) -> F64 { margin + F64(@columns) * bay_width + 156.0 }
pub fn Plan.bus_floor(self) -> F64 { margin + F64(@decks) * deck_height + 92.0 }
pub fn Plan.ground(self) -> F64 { @bus_floor() + 72.0 }
pub fn Plan.size(self) -> Point { Point(@bus_front() + margin, @ground() + 22.0) }

// The middle of the face, and of the halo, of whoever sits here.
pub fn Plan.face(self, seat: SeatNumber) -> Point {
  Point(
    margin + 126.0 + F64(seat % @columns) * bay_width,
    margin + 144.0 + F64(seat / @columns) * deck_height,
  )
}

// How far a spot is outside a passenger's face and coat, given its offset from the middle of the
// face. Their shape is three rounded boxes, which figure.tests compares with the painted outlines.
pub fn distance_from_figure(offset: Point) -> F64 {
  head_and_trunk = distance_from_box(offset, 0.0, 0.0, 115.0) - face_radius
  sleeves = distance_from_box(offset, 16.0, 76.0, 98.0) - 45.0
  knees = distance_from_box(offset, 52.0, 115.0, 163.0)
  min(head_and_trunk, min(sleeves, knees))
}

fn distance_from_box(offset: Point, half_width: F64, top: F64, bottom: F64) -> F64 {
  require 0.0 <= half_width <= bay_width, 0.0 <= top <= bottom <= deck_height
  claim result.is_nan() or result == gap_from_box(offset.x, offset.y, half_width, top, bottom)

  // One NaN would spoil the least of three distances.
  claim result.is_nan() == (offset.x.is_nan() or offset.y.is_nan())

  offset.distance(Point(offset.x.clamp(-half_width, half_width), offset.y.clamp(top, bottom)))
}

// The box is centered under a face.
pub spec fn gap_from_box(across: F64, down: F64, half_width: F64, top: F64, bottom: F64) -> F64 {
  opaque

  claim if across.is_nan() or down.is_nan() { result.is_nan() }

  aside = beyond(across, -half_width, half_width)
  below = beyond(down, top, bottom)
  (aside * aside + below * below).sqrt()
}

spec fn beyond(at: F64, low: F64, high: F64) -> F64 {
  if at < low { at - low } else if at <= high { 0.0 } else { at - high }
}
