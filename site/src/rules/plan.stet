// Where things are in the picture of the bus. The rules and the painting both measure from here.
import ./point { Point }

pub const seat_count = 12
pub const bay_width = 200.0
pub const deck_height = 284.0

// The sun travels in this much sky, above the bus and on each side of it.
pub const margin = 124.0

// Seats are numbered as words are read, from the back of the top deck.
pub type SeatNumber = Int where 0 <= it < seat_count

// A wide screen gets a double-decker, and an upright one gets the same seats on four decks.
pub table Plan | columns: Int | decks: Int {
  long         | 6            | 2
  tall         | 3            | 4
}

pub fn Plan.bus_front(self) -> F64 { margin + F64(@columns) * bay_width + 156.0 }
pub fn Plan.bus_floor(self) -> F64 { margin + F64(@decks) * deck_height + 92.0 }
pub fn Plan.ground(self) -> F64 { @bus_floor() + 72.0 }
pub fn Plan.size(self) -> Point { Point(@bus_front() + margin, @ground() + 22.0) }

// The middle of the face, and of the halo, of whoever sits here.
pub fn Plan.face(self, seat: SeatNumber) -> Point {
  Point(
    margin + 126.0 + F64(seat % @columns) * bay_width,
    margin + 144.0 + F64(seat / @columns) * deck_height,
  )
}

// Whether this spot is on the face or the coat of whoever sits here.
pub fn Plan.is_on_passenger(self, seat: SeatNumber, spot: Point) -> Bool {
  offset = spot.minus(@face(seat))
  half_width = if offset.y < 50.0 { 26.0 } else { 46.0 }  // The collar is narrower than the coat.
  offset.length() <= 32.0 or (offset.x.abs() <= half_width and 0.0 <= offset.y <= 144.0)
}
