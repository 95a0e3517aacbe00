// The page's state: the ride that's under way, and what the visitor is doing with it.
import ./countdown
import ./grips
import ./keeping
import ./narration
import ./rules/cabin { FrameMs }
import ./rules/nave { KeptRose }
import ./rules/plan { Plan }
import ./rules/ride { Ride }
import ./rules/sun { Bearing }
import ./rules/tune { Glass, PaneNumber, advertisement }
import ./song

const seed_count = 1_000_000

pub var ride = first_ride()

// How long the page has been showing, which sets the pace of whatever moves by itself.
pub var now_ms = 0

pub var bell_rung_ms: Int? = none

// This ride's rose, once it has been kept.
var own_rose: KeptRose? = none

// The version that the visitor has picked from the rose.
var chosen: Size? = none

// Where the visitor has gone since they left the bus. Back returns to the place before.
type Place = nave | rose(KeptRose, picked: Size)

var trail = List<Place>()

pub live steps_away = @trail.size
pub live is_away = @steps_away > 0
pub live is_in_nave = @trail.last() == :nave
pub live opened: KeptRose? = if @trail.last() is some(:rose(rose, _)) { rose } else { none }
pub live is_at_rose = if @is_away { @opened is not none } else { @is_at_terminus }
pub live can_leave = @ride.can_be_left()

pub live stage = @ride.stage
pub live is_at_terminus = @stage == :terminus
pub live has_shown_rose = @ride.has_shown_rose()
pub live can_ring = @stage is :depot | :moving and not @ride.is_stop_requested

// The family tree that's on show.
pub live lineage = @opened?.lineage else @ride.cabin.lineage

// The rose that's on show, for as long as it's kept.
pub live kept_rose =
  keeping.kept.roses.first_where(rose => rose == (if @is_away { @opened } else { @own_rose }))

// The kept rose that the opening was brought from.
pub live source = keeping.kept.source_of(@lineage)

// The version that's spelled out and sung.
pub live featured = if @trail.last() is some(:rose(_, picked)) {
  picked
} else {
  @chosen else @lineage.newest()
}

pub live featured_tune = @lineage.versions[@featured].tune
pub live story = narration.story(@lineage, @featured, @source is not none)

task mind_hidden_tab {
  loop {
    await Window.wait_for(["visibilitychange"])
    look_away()
  }
}

pub fn advance(plan: Plan, ms: FrameMs) {
  // Only Ride.advance can pass the tune on, so nobody catches it while the bus is out of sight.
  claim if not old @trail.is_empty() { Ride.advance never called and keeping.keep never called }

  @now_ms += ms
  if @is_away { return }
  was_at_terminus = @is_at_terminus
  @ride.advance(plan, ms, is_sun_held: grips.is_sun_held)
  if @is_at_terminus and not was_at_terminus { arrive() }
  if countdown.is_up { ride_again() }
}

fn arrive() {
  @own_rose = keeping.keep(@ride.cabin.lineage)

  // The slider leaves the screen now, so it will never hear that it's been let go.
  grips.release_slider()
}

pub fn look_away() { @ride.look_away() }
pub fn depart() { @ride.depart() }
pub fn finish() { @ride.finish() }
pub fn aim_sun(goal: Bearing) { @ride.aim_sun(goal) }

pub fn ring_bell() {
  if not @can_ring { return }
  @ride.ring_bell()
  @bell_rung_ms = @now_ms
}

// The singing skips to the changed pane, so that its new note is heard at once.
pub fn raise_pane(at: PaneNumber, notes: Int) {
  var opening = @ride.opening()
  opening[at].glass = opening[at].glass.raised(notes)
  @ride.set_opening(opening)
  song.skip_to(at)
}

pub fn shuffle_panes() {
  var opening = @ride.opening()
  for edit pane in opening { pane.glass = Glass.all[Random.below(Glass.all.size)] }
  @ride.set_opening(opening)
  song.start_over()
}

pub fn choose(number: Size) {
  if @opened is some(rose) {
    @trail[@trail.size - 1] = :rose(rose, number)
  } else {
    @chosen = number
  }

  song.start_over()
  countdown.stay()
}

pub fn open_nave() {
  keeping.read_again()
  go_to(:nave)
}

pub fn open_rose(rose: KeptRose, picked: Size) { go_to(:rose(rose, picked)) }

pub fn open_source() {
  open_rose(@source else return, @lineage.provenance?.version else return)
}

fn go_to(place: Place) {
  claim if @trail.size > old @trail.size {
    every seat in @ride.cabin.seats { seat.mood is not :listening(_, _) }
  }

  if not @can_leave { return }
  @ride.look_away()
  grips.release_all()
  countdown.stay()
  @trail.push(place)
  song.start_over()
}

pub fn go_back() {
  left = @trail.pop() else return
  song.start_over()

  // The focus returns to the button that led there.
  match left {
    :nave => Window.focus("roses")
    :rose(rose, _) if @is_in_nave => Window.focus("rose-{rose.number}")
    :rose(_, _) => Window.focus("source")
  }
}

fn first_ride() -> Ride { Ride(Random.below(seed_count), advertisement) }

pub fn ride_again() { board(@ride.next() else return) }

pub fn take_on() {
  board(@ride.take_on(@kept_rose else return, @featured) else return)
}

fn board(take next: Ride) {
  @ride = next
  @own_rose = none
  @trail.clear()
  @chosen = none
  countdown.reset()
  song.start_over()
}
