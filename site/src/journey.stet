// The page's state: the ride that's under way, and what the visitor is doing with it.
import ./rules/cabin { FrameMs }
import ./rules/plan { Plan }
import ./rules/ride { Ride }
import ./rules/tune { advertisement }

pub var ride = Ride(Random.below(1_000_000), advertisement)

pub fn advance(plan: Plan, ms: FrameMs) { @ride.advance(plan, ms) }
pub fn depart() { @ride.depart() }
