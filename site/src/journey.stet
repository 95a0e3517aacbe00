// The page's state: the ride that's under way, and what the visitor is doing with it.
import ./rules/cabin { FrameMs }
import ./rules/plan { Plan }
import ./rules/rhythm
import ./rules/ride { Ride }
import ./rules/sun { Bearing }
import ./rules/tune { advertisement }

pub var ride = Ride(Random.below(1_000_000), advertisement)

// How long the page has been showing, which sets the pace of whatever moves by itself.
pub var now_ms = 0

pub live note = rhythm.note_at(@now_ms)

pub fn advance(plan: Plan, ms: FrameMs, is_sun_held: Bool) {
  @now_ms += ms
  @ride.advance(plan, ms, is_sun_held: is_sun_held)
}

pub fn depart() { @ride.depart() }
pub fn aim_sun(goal: Bearing) { @ride.aim_sun(goal) }
