// Who is aboard, who is humming, and how the tune passes between them.
import ./light { Light }
import ./lineage { Lineage, Provenance }
import ./passenger { Passenger }
import ./plan { SeatNumber, seat_count }
import ./tune { Tune }

// One patch has to rest on somebody for this long before they catch its tune.
pub const catch_ms = 1000

// However slow the screen is, a patch is drawn on someone for several frames before they catch it.
pub const longest_frame_ms = 250

const leavers_per_stop = 4

// The singers of this many of the newest versions stay aboard, so that the tune keeps spreading.
const stayers_per_stop = 4

pub type FrameMs = Int where 0 <= it <= longest_frame_ms
pub type ListeningMs = Int where 0 <= it < catch_ms

pub type Mood = quiet | listening(version: Size, ms: ListeningMs) | humming(version: Size)

pub data Seat { passenger: Passenger, mood: Mood = :quiet }

pub type Cabin { pub readonly seats: List<Seat>, pub readonly lineage: Lineage }
  claim @seats.size == seat_count
  // Whatever anybody hums is in the family tree, under their own name.
  claim every seat in @seats {
    if seat.mood is :humming(number) {
      number < @lineage.versions.size and @lineage.versions[number].singer == seat.passenger
    }
  }
  // The jingle never dies out, since whoever caught it last is still aboard.
  claim any at in 0..seat_count { @seats[at].mood == :humming(@lineage.newest()) }

pub fn Seat.version(self) -> Size? {
  if @mood is :humming(number) { number } else { none }
}

pub fn Seat.interrupted(self) -> Seat {
  if @mood is :humming(_) { self } else { Seat { passenger: @passenger } }
}

// It's the same passenger, who hums just what they did before, if anything.
pub spec fn carries_on(before: Seat, after: Seat) -> Bool {
  after.passenger == before.passenger
    and if before.mood is :humming(_) or after.mood is :humming(_) { after.mood == before.mood }
}

pub fn Cabin.new(
  passengers: [Passenger],
  first_singer: SeatNumber,
  opening: Tune,
  provenance: Provenance? = none,
) -> Cabin {
  require passengers.size == seat_count

  var seats = passengers.map(passenger => Seat { passenger })
  seats[first_singer].mood = :humming(0)
  Cabin { seats, lineage: Lineage(passengers[first_singer], opening, provenance: provenance) }
}

// Lets one frame's light fall on everybody.
pub fn Cabin.shine(edit self, light: Light, ms: FrameMs) {
  claim every at in 0..seat_count { obeys_light(old @seats, @seats[at], @lineage, at, light, ms) }
  claim @lineage.extends(old @lineage)
  claim @hums_all_from(old @lineage.versions.size)

  // Whoever catches the tune in this frame hasn't been seen to cast it yet.
  before = copy @seats
  for at in 0..seat_count {
    if before[at].mood is not :humming(_) { @hear(at, version_resting_on(before, at, light), ms) }
  }
}

// Whoever was listening goes quiet, and whoever is humming keeps their version.
pub fn Cabin.interrupt(edit self) {
  claim identical(@lineage, old @lineage)
  claim every at in 0..seat_count {
    @seats[at].mood is not :listening(_, _)
      and @seats[at].passenger == old @seats[at].passenger
      and @seats[at].version() == old @seats[at].version()
  }

  @seats = @seats.map(seat => seat.interrupted())
}

// Somebody aboard is humming each version from this one on, so none of them came from nowhere.
pub spec fn Cabin.hums_all_from(self, first: Size) -> Bool {
  every number in first..@lineage.versions.size {
    any at in 0..seat_count { @seats[at].mood == :humming(number) }
  }
}

// Says all that one frame may do to the passenger in seat `at`.
pub spec fn obeys_light(
  before: [Seat],
  after: Seat,
  lineage: Lineage,
  at: SeatNumber,
  light: Light,
  ms: FrameMs,
) -> Bool {
  was = before[at].mood
  if after.passenger != before[at].passenger { return false }
  if was is :humming(_) { return after.mood == was }
  match after.mood {
    :quiet => is_in_shade(before, at, light)
    :listening(version, total) => is_lit_by(before, at, light, version)
      and total == seen_for_ms(was, version, ms)
      and total < 1000
    :humming(caught) => lineage.versions.get(caught)?.source is some(source)
      and is_lit_by(before, at, light, source.parent)
      and seen_for_ms(was, source.parent, ms) >= 1000
  }
}

// The claims' own count of the second. They don't use `time_under` or `catch_ms`, so that a slip in
// either is refused.
spec fn seen_for_ms(was: Mood, version: Size, ms: FrameMs) -> Int {
  match was {
    :listening(earlier, _) if earlier != version => 0
    :listening(_, so_far) => so_far + ms
    :quiet | :humming(_) => 0
  }
}

spec fn is_lit_by(seats: [Seat], at: SeatNumber, light: Light, version: Size) -> Bool {
  any from in 0..seat_count {
    seats[from].mood == :humming(version) and light.lands(from, at)
  }
}

spec fn is_in_shade(seats: [Seat], at: SeatNumber, light: Light) -> Bool {
  every from in 0..seat_count {
    seats[from].mood is not :humming(_) or not light.lands(from, at)
  }
}

// The sun's rays fan out, so two patches never land on the same passenger.
fn version_resting_on(seats: [Seat], at: SeatNumber, light: Light) -> Size? {
  require seats.size == seat_count
  claim match result {
    some(version) => is_lit_by(seats, at, light, version)
    none => is_in_shade(seats, at, light)
  }

  for from in 0..seat_count {
    if seats[from].mood is :humming(version) and light.lands(from, at) { return version }
  }

  none
}

// How long this version's patch has been seen on somebody, if it's on them after a frame of `ms`.
// One that has only just landed is about to be painted there for the first time.
fn Mood.time_under(self, version: Size, ms: FrameMs) -> Int {
  if self is :listening(heard, so_far) and heard == version { so_far + ms } else { 0 }
}

fn Cabin.hear(edit self, at: SeatNumber, heard: Size?, ms: FrameMs) {
  require @seats[at].mood is not :humming(_)

  version = heard else {
    @seats[at].mood = :quiet
    return
  }

  total = @seats[at].mood.time_under(version, ms)
  @seats[at].mood = if total < catch_ms {
    :listening(version, total)
  } else {
    :humming(@lineage.pass_on(version, @seats[at].passenger))
  }
}

// The seats that empty at the next stop. Those who have hummed the longest go first, and then those
// who have sat the longest.
pub fn Cabin.next_to_leave(self) -> List<SeatNumber> {
  claim result.size <= 4
  claim every at in result { not @is_among_four_newest(at) }
  claim every later in 0..result.size {
    every at in 0..later { result[at] != result[later] }
  }

  var leavers = List<SeatNumber>()
  for at in 0..seat_count {
    is_fresh =
      @seats[at].version() is some(number) and number + stayers_per_stop > @lineage.newest()
    if not is_fresh { leavers.push(at) }
  }

  leavers.sort_by(at => (@seats[at].version() else @lineage.newest(), @seats[at].passenger.ticket))
  leavers.truncate(leavers_per_stop)
  leavers
}

pub spec fn Cabin.is_among_four_newest(self, at: SeatNumber) -> Bool {
  @seats[at].mood is :humming(number) and number >= @lineage.versions.size - 4
}

// Gives a seat to a newcomer. The version of whoever had it stays in the family tree.
pub fn Cabin.reseat(edit self, at: SeatNumber, newcomer: Passenger) {
  require @seats[at].version() != @lineage.newest()
  claim identical(@lineage, old @lineage)
  claim every other in 0..seat_count {
    @seats[other] == if other == at { Seat { passenger: newcomer } } else { old @seats[other] }
  }

  @seats[at] = Seat { passenger: newcomer }
}
