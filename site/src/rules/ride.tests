import ./nave { line_of }
import ./tune { advertisement }

fn run(edit ride: Ride, ms: Int, plan: Plan = :long) {
  for _ in 0..ms / 100 { ride.advance(plan, 100) }
}

fn tickets(ride: Ride) -> List<Int> { ride.cabin.seats.map(seat => Int(seat.passenger.ticket)) }

test "the bus waits at the depot until the sun is swung onto someone" {
  var ride = Ride(0, advertisement)
  plan = each(Plan.long, Plan.tall)
  run(edit ride, 10_000, plan: plan)
  expect ride.stage == :depot
  ride.aim_sun(sun.bearing_nearest(plan, plan.face(0)))
  run(edit ride, 3000, plan: plan)
  expect ride.stage == :moving and ride.cabin.seats[2].mood == :humming(1)
}

test "the opening is fixed once the bus has left" {
  var ride = Ride(0, advertisement)
  ride.set_opening(tune.of([:gold; 8]))
  ride.depart()
  ride.set_opening(advertisement)
  expect ride.opening() == tune.of([:gold; 8])
}

test "the corners alone spread the tune through most of the bus" {
  var ride = Ride(0, advertisement)
  ride.depart()
  run(edit ride, 74_000, plan: each(Plan.long, Plan.tall))
  expect ride.stage == :terminus and ride.cabin.lineage.versions.size >= 10
}

test "ringing the bell now and then makes a far bigger family" {
  var ride = Ride(0, advertisement)
  plan = each(Plan.long, Plan.tall)
  between_ms = each(9000, 13_000, 19_000)
  ride.depart()
  while not ride.is_over() {
    run(edit ride, between_ms, plan: plan)
    ride.ring_bell()
  }

  expect ride.cabin.lineage.versions.size >= 20
}

test "a sun that's held stays put round a corner" {
  var ride = Ride(0, advertisement)
  ride.depart()
  for _ in 0..20 { ride.advance(:long, 100, is_sun_held: true) }
  expect ride.sun == Sun(3000)
}

test "the bell changes four passengers, however often it's rung at one stop" {
  var ride = Ride(0, advertisement)
  for _ in 0..3 {
    ride.ring_bell()
    run(edit ride, 500)
  }

  run(edit ride, 10_000)
  expect tickets(ride) == [12, 1, 13, 14, 15, 5, 6, 7, 8, 9, 10, 11]
}

test "a bell that's rung just after a stop is remembered for the next" {
  var ride = Ride(0, advertisement)
  ride.ring_bell()
  run(edit ride, 2300)
  ride.ring_bell()
  run(edit ride, 5900)
  expect ride.stage == :moving and ride.is_stop_requested
  run(edit ride, 100)
  expect ride.stage == :stopped and tickets(ride).max() == 19
}

test "leaning on the bell carries 60 passengers, and the ride still ends" {
  var ride = Ride(0, advertisement)
  for _ in 0..1100 {
    ride.ring_bell()
    run(edit ride, 100)
  }

  expect ride.stage == :terminus and ride.next_ticket == 60
}

test "a listener who gets off is seen to leave quietly" {
  var ride = Ride(0, advertisement)
  ride.aim_sun(2200)
  run(edit ride, 900)
  expect ride.cabin.seats[2].mood is :listening(0, _)
  ride.ring_bell()
  run(edit ride, 100)
  expect ride.leavers[1].at == 2 and ride.leavers[1].seat.mood == :quiet
}

test "on a slow screen, the time before a patch is first painted doesn't count" {
  var ride = Ride(0, advertisement)
  ride.ring_bell()
  ride.advance(:long, 250, is_sun_held: true)
  ride.aim_sun(sun.bearing_nearest(:long, Plan.long.face(1)))
  while ride.light(:long) is none { ride.advance(:long, 250, is_sun_held: true) }
  for _ in 0..3 { ride.advance(:long, 250, is_sun_held: true) }
  expect ride.cabin.seats[7].mood == :listening(0, 750)
  ride.advance(:long, 250, is_sun_held: true)
  expect ride.cabin.seats[7].mood == :humming(1)
}

test "the next ride has new passengers" (seed: u16) {
  var ride = Ride(seed, advertisement)
  ride.finish()
  run(edit ride, 7000)
  next = ride.next() else panic("the rose has assembled")
  expect not next.cabin.seats.any(seat => ride.cabin.seats.has(seat))
}

fn rose_of(hops: Int, seed: Int = 0) -> KeptRose {
  KeptRose { number: 1, lineage: line_of(hops, seed: seed) }
}

fn taken_on(rose: KeptRose, number: Size, seed: Int = 0) -> Ride {
  Ride(seed, advertisement).take_on(rose, number) else panic("it's at the depot")
}

fn successor(take ride: Ride) -> Ride {
  ride.finish()
  run(edit ride, 7000)
  ride.next() else panic("the rose has assembled")
}

test "whoever brings a version, none of the other 59 passengers has their name or each other's" {
  set_time_limit(2m)

  // This rose has a singer of every name.
  rose = rose_of(63)
  var ride = taken_on(rose, each(0..64)), seen = Set<Passenger>()
  if each(false, true) { ride.set_opening(advertisement) }
  while not ride.is_over() {
    for seat in ride.cabin.seats { seen.add(seat.passenger) }
    ride.ring_bell()
    ride.advance(:long, 250)
  }

  var names = Set<Text>()
  for passenger in seen { names.add(passenger.name) }
  expect seen.size == 60 and names.size == 60
}

test "the next ride repeats the singer only while the tune still comes from a rose" {
  rose = rose_of(4, seed: 9)
  var ride = taken_on(rose, 3)
  singer = rose.lineage.versions[3].singer
  again = successor(ride)
  expect again.cabin.lineage == ride.cabin.lineage and again.opening_singer().name == singer.name
  expect again.cabin.seats.count(seat => ride.cabin.seats.has(seat)) == 1
  ride.set_opening(ride.opening())
  expect ride.opening_singer().name == singer.name and tune.has_ad_words(ride.opening())
  expect successor(ride).opening_singer() == with_ticket(2, 1)
}

test "hops and rides add up along the line that was taken on, and not the longest" {
  var lineage = copy taken_on(rose_of(4), 3).cabin.lineage
  for parent in 0..2 { _ = lineage.pass_on(parent, with_ticket(5, parent)) }
  second = KeptRose { number: 2, lineage }
  (version, hops) = each((0, 3), (1, 4), (2, 5))
  third = taken_on(second, version).cabin.lineage
  expect third.provenance == Provenance { rose: 2, version, hops, rides: 2 } and third.rides() == 3
}

type Deed =
  | aim(Bearing)
  | ring
  | depart
  | turn_screen
  | change_opening
  | hide_tab
  | skip
  | watch(frames: u8, ms: FrameMs)

// The version whose patch is painted on this seat. One that's later than `newest` was caught in
// this very frame, and counts from the next.
fn patch_on(ride: Ride, plan: Plan, at: SeatNumber, newest: Size) -> Size? {
  light = try ride.light(plan)
  for from, seat in ride.cabin.seats {
    if seat.version() is some(version) and version <= newest and light.lands(from, at) {
      return version
    }
  }

  none
}

// Knows only what has been painted: each seat's patch, and when that was first seen there.
data Onlooker { now_ms: Int = 0, sightings: Map<Int, (Size, Int)> = Map() }

fn Onlooker.watch(edit self, edit ride: Ride, plan: Plan, ms: FrameMs) {
  newest = ride.cabin.lineage.newest()
  ride.advance(plan, ms)
  @now_ms += ms
  for at, seat in ride.cabin.seats {
    has_just_caught = seat.version() is some(number) and number > newest
    patch = patch_on(ride, plan, at, newest) else {
      expect seat.mood is not :listening(_, _) and not has_just_caught
      _ = @sightings.swap_remove(at)
      continue
    }

    if @sightings.get(at)?.0 != patch { @sightings[at] = (patch, @now_ms) }
    has_had_a_second = @now_ms - @sightings[at].1 >= 1000
    if has_had_a_second { expect seat.mood is :humming(_) }
    if has_just_caught and seat.version() is some(number) {
      expect has_had_a_second and ride.cabin.lineage.versions[number].source?.parent == patch
    }
  }
}

test "whatever the visitor does, an onlooker sees a catch just when a second of light is up" (
  deeds: List<Deed>,
) {
  var ride = Ride(0, advertisement), plan = Plan.long, onlooker = Onlooker {}
  for deed in deeds {
    match deed {
      :aim(bearing) => ride.aim_sun(bearing)
      :ring => ride.ring_bell()
      :depart => ride.depart()
      :turn_screen => plan = if plan == :long { :tall } else { :long }
      :change_opening => {
        ride.set_opening(tune.of([:gold; 8]))
        if ride.stage == :depot { onlooker.sightings.clear() }
      }
      :hide_tab => {
        ride.look_away()
        onlooker.sightings.clear()
      }
      :skip => ride.finish()
      :watch(frames, ms) => for _ in 0..frames { onlooker.watch(edit ride, plan, ms) }
    }
  }
}

test "so does one who watches a whole ride, with the bell rung at every chance" {
  var ride = Ride(0, advertisement), onlooker = Onlooker {}
  (plan, ms) = (each(Plan.long, Plan.tall), each(17, 250))
  while not ride.is_over() {
    ride.ring_bell()
    onlooker.watch(edit ride, plan, ms)
  }

  expect ride.cabin.lineage.versions.size >= 20
}
