// One ride, from the depot to the terminus.
import ./cabin { Cabin, FrameMs, Seat, carries_on, obeys_light }
import ./light { Light }
import ./lineage { Provenance }
import ./nave { KeptRose, was_taken_from }
import ./passenger { Passenger, is_same_person, with_ticket }
import ./plan { Plan, SeatNumber, seat_count }
import ./route
import ./sun { Bearing, Sun }
import ./tune { Pane, Tune, pane_count, with_ad_words }

pub const first_singer = 1
pub const stop_ms = 2200
pub const arrival_ms = 1800

// The rose takes this long to assemble.
pub const rose_ms = 4600

// From here, the first patch falls on nobody, on either plan of bus.
const opening_bearing = 3000

// Stops are at least this far apart, which keeps a ride to 60 passengers and its rose readable.
const stop_spacing_ms = 6000

pub data Leaver { at: SeatNumber, seat: Seat }

// A first singer who brings the opening from a kept rose.
pub data Guest { singer: Passenger, provenance: Provenance }

pub type Stage = depot | moving | stopped | arriving | terminus

pub type Ride {
  pub readonly seed: Int,
  pub readonly cabin: Cabin,
  pub readonly sun: Sun = Sun(opening_bearing),
  pub readonly stage: Stage = :depot,
  pub readonly stage_ms: Int = 0,
  pub readonly road_ms: Int = 0,
  pub readonly is_stop_requested: Bool = false,
  // Who got off at the latest stop.
  pub readonly leavers: List<Leaver> = [],
  earliest_stop_ms: Int = 0,
  next_ticket: Size = seat_count,
}
  claim if @stage == :depot { @cabin.lineage.versions.size == 1 }
  claim if @stage == :depot {
    every at in 0..seat_count {
      (@cabin.seats[at].mood is :humming(_)) == (at == first_singer)
    }
  }
  // Nobody listens in the dark, so no part of a second is kept for when the light comes back.
  claim if @stage is not :depot | :moving {
    every seat in @cabin.seats { seat.mood is not :listening(_, _) }
  }
  claim every leaver in @leavers { leaver.seat.mood is not :listening(_, _) }
  claim every seat in @cabin.seats { seat.passenger.ticket < @next_ticket }
  // No version is ever lost or changed, even by a control that's added later.
  claim every pub method except [set_opening] { @cabin.lineage.extends(old @cabin.lineage) }
  // Only the passing of time adds a version, changes a passenger, or starts or stops a singer.
  claim every pub method except [advance] {
    @cabin.lineage.versions.size == old @cabin.lineage.versions.size
      and every at in 0..seat_count { carries_on(old @cabin.seats[at], @cabin.seats[at]) }
  }
  // Only the bell asks for a stop, and a stop uses the request up.
  claim every pub method except [ring_bell] {
    if @is_stop_requested { old @is_stop_requested }
  }
  claim if @is_stop_requested { @stage == :moving }
  // A request is remembered for as long as the bus is moving.
  claim every pub method {
    if old @is_stop_requested and @stage == :moving { @is_stop_requested }
  }
  // No control brings the terminus, leaves it or hurries its clock.
  claim every pub method except [advance] {
    if @stage == :terminus or old @stage == :terminus {
      @stage == old @stage and @stage_ms == old @stage_ms
    }
  }
  // Swinging the sun, departing and ringing the bell don't even disturb a listener.
  claim every pub method except [advance, set_opening, look_away, finish] {
    identical(@cabin, old @cabin)
  }

pub fn Ride.new(seed: Int, opening: Tune, guest: Guest? = none) -> Ride {
  singer = Passenger { ..guest?.singer else with_ticket(seed, first_singer), ticket: first_singer }
  var passengers = List.filled_by(seat_count, ticket => stranger_to(singer, seed, ticket))
  passengers[first_singer] = singer
  Ride { seed, cabin: Cabin(passengers, first_singer, opening, provenance: guest?.provenance) }
}

// A guest's namesake gives up their ticket to whoever would have had the guest's seat.
fn stranger_to(singer: Passenger, seed: Int, ticket: Size) -> Passenger {
  holder = with_ticket(seed, ticket)
  if holder.name != singer.name {
    holder
  } else {
    Passenger { ..with_ticket(seed, first_singer), ticket }
  }
}

pub fn Ride.opening(self) -> Tune { @cabin.lineage.versions[0].tune }
pub fn Ride.opening_singer(self) -> Passenger { @cabin.lineage.versions[0].singer }
pub fn Ride.is_over(self) -> Bool { @stage is :arriving | :terminus }

pub fn Ride.has_shown_rose(self) -> Bool { @stage == :terminus and @stage_ms >= rose_ms }

// These are the times at which no version is still to come, and none is still to be shown.
pub fn Ride.can_be_left(self) -> Bool { @stage == :depot or @has_shown_rose() }

// The next ride has new passengers, and starts from the panes that the visitor chose for this one.
// If those came from a rose, their singer brings them again.
pub fn Ride.next(self) -> Ride? {
  // No ride gives way to another until its rose has had the time to assemble.
  claim (result is not none) == (@stage == :terminus and @stage_ms >= 4600)
  claim if result is some(next) { next.stage == :depot and next.opening() == @opening() }
  claim result?.seed != @seed
  claim if result is some(next) {
    next.cabin.lineage.provenance == @cabin.lineage.provenance
      and (@cabin.lineage.provenance is none
        or is_same_person(next.opening_singer(), @opening_singer()))
  }

  if not @has_shown_rose() { return none }
  guest =
    @cabin.lineage.provenance.map(provenance => Guest { singer: @opening_singer(), provenance })
  Ride(@seed + 1, @opening(), guest: guest)
}

// The ride that takes this one's place, and begins from a version of a kept rose.
pub fn Ride.take_on(self, rose: KeptRose, number: Size) -> Ride? {
  require number < rose.lineage.versions.size
  claim (result is not none) == (@stage == :depot or (@stage == :terminus and @stage_ms >= 4600))
  claim if result is some(next) {
    next.stage == :depot
      and next.cabin.lineage.provenance?.version == number
      and was_taken_from(next.cabin.lineage, rose)
  }

  claim result?.seed != @seed

  if not @can_be_left() { return none }
  version = rose.lineage.versions[number]
  guest = Guest { singer: version.singer, provenance: rose.provenance_of(number) }
  Ride(@seed + 1, version.tune, guest: guest)
}

// No patches are thrown while people are changing seats, or once the ride is over.
pub fn Ride.light(self, plan: Plan) -> Light? {
  claim (result is none) == (@stage == :stopped or @is_over())
  claim if result is some(light) {
    light.plan == plan and identical(light.sun, sun.place(plan, @sun.bearing))
  }

  if @stage is not :depot | :moving { return none }
  Light { plan, sun: sun.place(plan, @sun.bearing) }
}

// The opening can only change at the depot, before it has any descendants.
pub fn Ride.set_opening(edit self, opening: Tune) {
  claim if old @cabin.lineage.versions.size > 1 { identical(self, old self) }

  // It has these colors and the ad's words, and comes from no rose.
  claim if old @stage == :depot {
    @cabin.lineage.provenance is none
      and every at in 0..pane_count { @opening()[at] == Pane { glass: opening[at].glass } }
  } else {
    identical(self, old self)
  }

  // It's a new tune, so whoever was listening starts afresh.
  claim if @stage == :depot {
    every seat in @cabin.seats { seat.mood is not :listening(_, _) }
  }

  if @stage != :depot { return }
  @cabin = Cabin(@cabin.seats.map(seat => seat.passenger), first_singer, with_ad_words(opening))
}

pub fn Ride.aim_sun(edit self, goal: Bearing) { @sun.goal = goal }

// Light that the visitor can't see breaks a listener's second, as the dark does.
pub fn Ride.look_away(edit self) {
  claim every seat in @cabin.seats { seat.mood is not :listening(_, _) }

  @cabin.interrupt()
}

pub fn Ride.depart(edit self) {
  if @stage == :depot { @begin(:moving) }
}

pub fn Ride.ring_bell(edit self) {
  claim @is_stop_requested == (old @stage is :depot | :moving)

  @depart()
  if @stage == :moving { @is_stop_requested = true }
}

pub fn Ride.finish(edit self) {
  if @is_over() { return }
  @is_stop_requested = false
  @begin(:arriving)
}

// Moves on by one frame. The light shines last, so it's the same light that's then painted.
pub fn Ride.advance(edit self, plan: Plan, ms: FrameMs, is_sun_held: Bool = false) {
  claim @cabin.hums_all_from(old @cabin.lineage.versions.size)
  claim match @light(plan) {
    some(light) => every at in 0..seat_count {
      obeys_light(old @cabin.seats, @cabin.seats[at], @cabin.lineage, at, light, ms)
    }
    none => identical(@cabin.lineage, old @cabin.lineage)
  }

  // Seats change hands only as the bus pulls in to a stop, which it does only for the bell. In any
  // other frame without light, everybody carries on.
  claim if @stage == :stopped and old @stage != :stopped {
    old @is_stop_requested and is_fair_stop(old self, self)
  } else if @light(plan) is none {
    every at in 0..seat_count { carries_on(old @cabin.seats[at], @cabin.seats[at]) }
  }

  // Light or dark, nobody falls silent or changes their tune while they're aboard.
  claim every at, was in old @cabin.seats {
    if was.mood is :humming(_) and @cabin.seats[at].passenger.ticket == was.passenger.ticket {
      @cabin.seats[at] == was
    }
  }

  // The terminus's clock counts just the frames that have shown the rose.
  claim if old @stage == :terminus {
    @stage == :terminus and @stage_ms == old @stage_ms + ms
  } else if @stage == :terminus {
    @stage_ms == 0
  }

  @stage_ms += ms
  match @stage {
    :moving => @drive(ms, is_sun_held)
    :stopped if @stage_ms >= stop_ms => @begin(:moving)
    :arriving if @stage_ms >= arrival_ms => @begin(:terminus)
    else => {}
  }

  @sun.glide(ms)
  if @light(plan) is some(light) { @cabin.shine(light, ms) }

  // The first catch sends the bus on its way.
  if @stage == :depot and @cabin.lineage.versions.size > 1 {
    @stage = :moving
    @stage_ms = 0
  }
}

// Those who are seen to get off give their seats to quiet strangers, and everybody else carries on.
spec fn is_fair_stop(before: Ride, after: Ride) -> Bool {
  after.leavers.size <= 4
    and every leaver in after.leavers {
      carries_on(before.cabin.seats[leaver.at], leaver.seat)
        and not before.cabin.is_among_four_newest(leaver.at)
    }
    and every at, seat in after.cabin.seats {
      if after.leavers.any(leaver => leaver.at == at) {
        seat.mood == :quiet and seat.passenger.ticket >= before.next_ticket
      } else {
        carries_on(before.cabin.seats[at], seat)
      }
    }
}

fn Ride.begin(edit self, stage: Stage) {
  require stage != :depot
  require stage == :moving or not @is_stop_requested

  if stage != :moving { @cabin.interrupt() }
  @stage = stage
  @stage_ms = 0
}

fn Ride.drive(edit self, ms: FrameMs, is_sun_held: Bool) {
  turn = route.heading_at(@road_ms + ms) - route.heading_at(@road_ms)
  if not is_sun_held { @sun.swing_by(turn) }
  @road_ms = min(@road_ms + ms, route.length_ms)
  if @road_ms == route.length_ms {
    @finish()
  } else if @is_stop_requested and @road_ms >= @earliest_stop_ms {
    @change_passengers()
  }
}

fn Ride.change_passengers(edit self) {
  @leavers.clear()
  for at in @cabin.next_to_leave() {
    @leavers.push(Leaver { at, seat: @cabin.seats[at].interrupted() })
    @cabin.reseat(at, stranger_to(@opening_singer(), @seed, @next_ticket))
    @next_ticket += 1
  }

  @is_stop_requested = false
  @earliest_stop_ms = @road_ms + stop_spacing_ms
  @begin(:stopped)
}
