import ./rules/sun { Bearing }
import ./rules/tune { advertisement }

fn hold_sun(edit ride: Ride, bearing: Bearing, seconds: Int) {
  ride.aim_sun(bearing)
  for _ in 0..seconds * 10 { ride.advance(:long, 100, is_sun_held: true) }
}

test "the bell is suggested exactly when all twelve are humming" {
  var ride = Ride(0, advertisement)
  ride.depart()
  while not ride.is_over() {
    expect hint(ride).starts_with("The whole bus") == (ride.cabin.lineage.versions.size == 12)
    ride.advance(:long, 100)
  }

  expect ride.cabin.lineage.versions.size == 12
}

test "a low sun does what the hint says, when the tune is stuck downstairs" {
  // The tune is sent down and along the lower deck, and then its first singer gets off.
  var ride = Ride(0, advertisement)
  hold_sun(edit ride, 3760, 2)
  hold_sun(edit ride, 950, 5)
  ride.ring_bell()
  hold_sun(edit ride, 950, 3)
  expect hint(ride).starts_with("Nobody upstairs")
  hold_sun(edit ride, 10_000, 2)
  expect ride.cabin.seats[..6].any(seat => seat.version() is not none)
  expect hint(ride).starts_with("Corners swing")
}
