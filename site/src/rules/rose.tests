import ./passenger { with_ticket }
import ./plan { Plan }
import ./ride { Ride }
import ./tune { advertisement }

// Each step says how many versions back from the newest the next one's parent is.
fn family(steps: [u8]) -> Lineage {
  singer = with_ticket(0, 0)
  var lineage = Lineage(singer, advertisement)
  for step in steps[..min(steps.size, 59)] {
    _ = lineage.pass_on(lineage.newest() - Int(step) % lineage.versions.size, singer)
  }

  lineage
}

fn expect_legible(roundels: [Roundel]) {
  expect roundels[0].center().distance(origin) == 0.0 and roundels[0].lead.is_empty()
  for number, roundel in roundels {
    expect roundel.radius > 0.0 and roundel.setting.reach + roundel.radius <= 487.0
    parent = roundel.version.source?.parent else continue
    expect roundel.setting.reach > roundels[parent].setting.reach
    for at, other in roundels {
      if at == number { continue }
      center = other.center()
      expect roundel.center().distance(center) > roundel.radius + other.radius
      expect at == parent or roundel.lead.all(spot => spot.distance(center) > other.radius)
    }
  }
}

test "descendants branch outward, and no roundel touches another or a stranger's lead" (
  steps: List<u8>,
) {
  expect_legible(assemble(family(steps)))
}

test "so do the longest chain, the widest fan and the forks between" {
  expect_legible(assemble(family(List.filled(59, u8(each(0, 1, 2, 5))))))
  expect_legible(assemble(family(List.filled_by(59, at => u8(at)))))
  expect_legible(assemble(family(List.filled_by(59, at => u8(at % 2)))))
}

test "a ride with the bell rung at every chance still has roundels that can be seen" {
  var ride = Ride(0, advertisement)
  plan = each(Plan.long, Plan.tall)
  while not ride.is_over() {
    ride.ring_bell()
    ride.advance(plan, 100)
  }

  roundels = assemble(ride.cabin.lineage)
  expect_legible(roundels)
  expect roundels.all(roundel => roundel.radius >= 12.0)
}

test "a small family is set where it would be by hand" {
  roundels = assemble(family([0, 0, 2, 3]))
  spots = [origin, Point(0.0, -216.0), Point(432.0, 0.0), Point(0.0, 432.0), Point(-432.0, 0.0)]
  for number, spot in spots {
    expect roundels[number].center().distance(spot) < 0.001
    expect version_at(roundels, spot.plus(Point(30.0, 30.0))) == number
  }

  expect version_at(roundels, Point(-250.0, 250.0)) is none
}
