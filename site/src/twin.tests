// The page, and beside it the same ride played on the rules alone, which says what should show.
import test_tabs { BrowserTab, css, wait }
import ./rules/plan { Plan }
import ./rules/ride { Ride }
import ./rules/tune { advertisement }
import ./visitor { board_bus }

// A test's page always draws this seed first.
const first_seed = 359_800

pub data Twin { tab: BrowserTab, plan: Plan, ride: Ride }

pub fn Twin.new(plan: Plan) -> Twin {
  Twin { tab: board_bus(plan), plan, ride: Ride(first_seed, advertisement) }
}

// Moves both on, after which the same people have to be humming in each.
pub fn Twin.advance(edit self, frames: Int = 1) {
  wait(250ms * frames)
  for _ in 0..frames { @ride.advance(@plan, 250) }
  @settle()
  singers = @ride.cabin.seats.filter(seat => seat.mood is :humming(_))
  names = singers.map(seat => seat.passenger.name).join(", ")
  expect @tab.name_of(css("canvas")).cut_text("Humming: ").1 == "{names}."
}

// A test's tab has an extra frame after each key, click or wait, in which no time passes.
fn Twin.settle(edit self) { @ride.advance(@plan, 0) }

pub fn Twin.slide_sun(edit self, notch: Int) {
  @tab.type("Swing the sun", "{notch}")
  @ride.aim_sun(100 * notch)
  @settle()
}

// Does nothing if the bus is already stopping, since every frame is slow to paint.
pub fn Twin.ring_bell(edit self) {
  if @ride.is_stop_requested or @ride.stage == :stopped { return }
  @tab.press("b")
  @ride.ring_bell()
  @settle()
}

// A well played ride, which rings the bell at every chance, as far as its assembled rose. `watch`
// is called once a second on the road, and in every frame at a stop.
pub fn play_well(watch: fn(Twin)) -> Twin {
  var twin = Twin(:long)
  while not twin.ride.is_over() {
    twin.ring_bell()
    twin.advance(frames: if twin.ride.stage == :stopped { 1 } else { 4 })
    watch(twin)
  }

  wait(7s)
  twin
}
