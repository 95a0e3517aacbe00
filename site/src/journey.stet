// The page's state: the ride that's under way, and what the visitor is doing with it.
import ./rules/cabin { FrameMs }
import ./rules/plan { Plan }
import ./rules/ride { Ride }
import ./rules/tune { advertisement }

pub var ride = Ride(Random.below(1_000_000), advertisement)

// How long the page has been showing, which sets the pace of whatever moves by itself.
pub var now_ms = 0

pub fn advance(plan: Plan, ms: FrameMs) {
  @now_ms += ms
  @ride.advance(plan, ms)
}

pub fn depart() { @ride.depart() }
