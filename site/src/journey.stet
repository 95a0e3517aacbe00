// The ride that's under way, its controls, and what happens as one ride gives way to the next.
import ./countdown
import ./grips
import ./keeping
import ./on_show
import ./rules/cabin { FrameMs }
import ./rules/nave { KeptRose }
import ./rules/plan { Plan }
import ./rules/ride { Ride }
import ./rules/sun { Bearing }
import ./rules/tune { Glass, PaneNumber, advertisement }
import ./song
import ./trail

const seed_count = 1_000_000

pub var ride = first_ride()

// How long the page has been showing, which sets the pace of whatever moves by itself.
pub var now_ms = 0

pub var bell_rung_ms: Int? = none

// This ride's rose, once it has been kept.
pub var own_rose: KeptRose? = none

pub live stage = @ride.stage
pub live has_arrived = @stage == :terminus
pub live has_shown_rose = @ride.has_shown_rose()
pub live can_leave = @ride.can_be_left()
pub live can_ring = @stage is :depot | :moving and not @ride.is_stop_requested

task mind_hidden_tab {
  loop {
    await Window.wait_for(["visibilitychange"])
    look_away()
  }
}

pub fn advance(plan: Plan, ms: FrameMs) {
  // Only Ride.advance can pass the tune on, so nobody catches it while the bus is out of sight.
  claim if old trail.here.place is not :ride {
    Ride.advance never called and keeping.keep never called
  }

  @now_ms += ms
  if trail.screen is :nave | :opened(_) { return }
  had_arrived = @has_arrived
  @ride.advance(plan, ms, is_sun_held: grips.is_sun_held)
  if @has_arrived and not had_arrived { arrive() }
  if countdown.is_up { ride_again() }
}

fn arrive() {
  @own_rose = keeping.keep(@ride.cabin.lineage)

  // The slider leaves the screen now, so it will never hear that it's been let go.
  grips.release_slider()
}

pub fn look_away() { @ride.look_away() }
pub fn depart() { @ride.depart() }
pub fn finish() { @ride.finish() }
pub fn aim_sun(goal: Bearing) { @ride.aim_sun(goal) }

pub fn ring_bell() {
  if not @can_ring { return }
  @ride.ring_bell()
  @bell_rung_ms = @now_ms
}

// The singing skips to the changed pane, so that its new note is heard at once.
pub fn raise_pane(at: PaneNumber, notes: Int) {
  var opening = @ride.opening()
  opening[at].glass = opening[at].glass.raised(notes)
  @ride.set_opening(opening)
  song.skip_to(at)
}

pub fn shuffle_panes() {
  var opening = @ride.opening()
  for edit pane in opening { pane.glass = Glass.all[Random.below(Glass.all.size)] }
  @ride.set_opening(opening)
  song.start_over()
}

fn first_ride() -> Ride { Ride(Random.below(seed_count), advertisement) }

pub fn ride_again() { board(@ride.next() else return) }

pub fn take_on() {
  board(@ride.take_on(on_show.kept_rose else return, on_show.featured) else return)
}

fn board(take next: Ride) {
  @ride = next
  @own_rose = none
  trail.reset()
  countdown.reset()
  song.start_over()
}
