import ./cabin { FrameMs }
import ./passenger { with_ticket }
import ./plan { Plan }
import ./ride { Ride }
import ./tune { advertisement }

// As they're painted, a roundel's dark rim reaches this many radii, and a gilded lead is 19 wide.
const rim = 1.08
const half_lead = 9.5

// The bright line down a plain lead is 6 wide.
const half_shine = 3.0

// Each step says how many versions back from the newest the next one's parent is.
pub fn family(steps: [u8]) -> Lineage {
  singer = with_ticket(0, 0)
  var lineage = Lineage(singer, advertisement)
  for step in steps[..min(steps.size, 59)] {
    _ = lineage.pass_on(lineage.newest() - Int(step) % lineage.versions.size, singer)
  }

  lineage
}

// Leads that only meet end to end don't cross.
fn do_cross(one: [Point], other: [Point]) -> Bool {
  for i in 1..one.size {
    for j in 1..other.size {
      if straddles(one[i - 1], one[i], other[j - 1], other[j])
          and straddles(other[j - 1], other[j], one[i - 1], one[i]) {
        return true
      }
    }
  }

  false
}

// Whether `a` and `b` are on opposite sides of the line through `from` and `to`.
fn straddles(a: Point, b: Point, from: Point, to: Point) -> Bool {
  (way, u, v) = (to.minus(from), a.minus(from), b.minus(from))
  (way.x * u.y - way.y * u.x) * (way.x * v.y - way.y * v.x) < -0.000001
}

// The part of a version's lead that isn't behind the roundel at either end.
fn showing_lead(roundels: [Roundel], number: Size) -> List<Point> {
  roundel = roundels[number]
  ends = [roundel, roundels[roundel.version.source?.parent else number]]
  roundel.lead.filter(spot => ends.all(end => spot.distance(end.center()) > rim * end.radius))
}

// Whether one lead, if it were gilded, would cover any of the bright line down the other.
fn do_merge(one: [Point], other: [Point]) -> Bool {
  one.any(spot => other.any(it => it.distance(spot) < half_lead + half_shine))
}

// Descendants are further out than their parents, none is dwarfed by another, and nothing touches
// or crosses what it isn't joined to.
fn expect_legible(roundels: [Roundel]) {
  expect roundels[0].center().distance(origin) == 0.0 and roundels[0].lead.is_empty()
  leads = List.filled_by(roundels.size, number => showing_lead(roundels, number))
  for number, roundel in roundels {
    expect roundel.radius > 0.0 and roundel.setting.reach + roundel.radius <= 487.0
    parent = roundel.version.source?.parent else continue
    expect roundel.setting.reach > roundels[parent].setting.reach
    for at, other in roundels {
      if at == number { continue }
      center = other.center()
      expect roundel.center().distance(center) > rim * (roundel.radius + other.radius)
      expect at == parent
        or roundel.lead.all(spot => spot.distance(center) > rim * other.radius + half_lead)
      others_parent = other.version.source?.parent else continue
      expect other.radius < 1.3 * roundel.radius

      // The leads from one parent may share a trunk.
      if at > number or others_parent == parent { continue }
      expect not do_cross(roundel.lead, other.lead) and not do_merge(leads[number], leads[at])
    }
  }
}

test "descendants branch outward, and no roundel touches another or a stranger's lead" (
  steps: List<u8>,
) {
  set_time_limit(3m)
  expect_legible(assemble(family(steps)))
}

test "so do the longest chain, the widest fan and the forks between" {
  expect_legible(assemble(family(List.filled(59, u8(each(0, 1, 2, 5))))))
  expect_legible(assemble(family(List.filled_by(59, at => u8(at)))))
  expect_legible(assemble(family(List.filled_by(59, at => u8(at % 2)))))
}

test "so does a long chain with a few twigs, whose coils are the tightest" {
  var steps = List.filled(59, u8(0))
  for (at, step) in [(1, 1), (13, 1), (16, 2), (34, 2), (57, 2)] { steps[at] = u8(step) }
  expect_legible(assemble(family(steps)))
}

// In a window of 1280 by 800.
const pixels_per_unit = 800.0 / 1140.0

// Leaves the sun alone, and rings the bell at every chance from this far along the road.
fn well_played(plan: Plan, frame_ms: FrameMs, from_ms: Int) -> List<Roundel> {
  var ride = Ride(0, advertisement)
  ride.depart()
  while not ride.is_over() {
    if ride.road_ms >= from_ms { ride.ring_bell() }
    ride.advance(plan, frame_ms)
  }

  assemble(ride.cabin.lineage)
}

fn expect_roomy(roundels: [Roundel]) {
  expect_legible(roundels)
  for roundel in roundels {
    expect 2.0 * roundel.radius * pixels_per_unit >= 36.0
    parent = roundels[roundel.version.source?.parent else continue]

    // One of the two may have the featured version's gilt ring.
    hidden = rim * (roundel.radius + parent.radius) + 8.5
    expect (roundel.center().distance(parent.center()) - hidden) * pixels_per_unit >= 10.0
  }
}

test "ringing at every chance gives roundels of 36 pixels, with 10 of lead between them" {
  expect_roomy(well_played(each(Plan.long, Plan.tall), each(8, 16, 17, 33, 100, 250), 0))
}

test "so does beginning to ring at any other time" {
  expect_roomy(well_played(each(Plan.long, Plan.tall), 17, 700 * each(1..15)))
}

test "so does any such ride of up to 40 versions, whatever the screen's speed" (
  frame_ms: FrameMs,
  from_ms: u16,
) {
  set_time_limit(3m)

  // No screen has frames shorter than 2 ms.
  roundels = well_played(:long, max(frame_ms, 2), from_ms % 4000)
  if roundels.size <= 40 { expect_roomy(roundels) } else { expect_legible(roundels) }
}

test "so does beginning to ring just after the start, which brings 38 versions" {
  roundels = well_played(:long, 17, 600)
  expect roundels.size == 38
  expect_roomy(roundels)
}

test "so does a family of 31 that's 13 hops deep" {
  parents = [
    0, 1, 2, 3, 1, 2, 5, 6, 7, 8, 8, 7, 11, 12, 13, 14, 15, 16, 11, 19, 19, 18, 22, 23, 24, 25, 23,
    27, 25, 29,
  ]
  expect_roomy(assemble(family(List.filled_by(30, at => u8(at - parents[at])))))
}

test "so does a family of 34 that's nearly all one line, with no room to double back" {
  parents = [
    0, 1, 2, 3, 1, 0, 0, 5, 4, 9, 10, 11, 12, 9, 11, 15, 16, 15, 16, 18, 16, 17, 20, 21, 24, 25, 22,
    24, 27, 28, 29, 30, 31,
  ]
  expect_roomy(assemble(family(List.filled_by(33, at => u8(at - parents[at])))))
}

test "a lead doesn't double back and merge with its parent's" {
  roundels = well_played(:long, 17, 4200)
  expect roundels[15].version.source?.parent == 12
  expect not do_merge(showing_lead(roundels, 15), showing_lead(roundels, 12))
}

test "a small family is set where it would be by hand" {
  roundels = assemble(family([0, 0, 2, 3]))
  spots = [origin, Point(0.0, -216.0), Point(432.0, 0.0), Point(0.0, 432.0), Point(-432.0, 0.0)]
  for number, spot in spots {
    expect roundels[number].center().distance(spot) < 0.001
    expect version_at(roundels, spot.plus(Point(30.0, 30.0))) == number
  }

  expect version_at(roundels, Point(-250.0, 250.0)) is none
}
