import ./plan { seat_count }
import ./sun { Bearing, Sun, arch_steps }

test "a level sun throws the patch on the next face along, and on nobody else" {
  light = Light { plan: :long, sun: Point(58.0, 268.0) }
  expect light.patch(1).distance(Point(664.0, 268.0)) < 0.01
  for seat in 0..seat_count { expect light.lands(1, seat) == (seat == 2) }
}

test "a sun overhead throws the patch on the coat below" {
  light = Light { plan: :long, sun: Point(450.0, 58.0) }
  expect light.patch(1).distance(Point(450.0, 622.0)) < 0.01
  for seat in 0..seat_count { expect light.lands(1, seat) == (seat == 7) }
}

test "swinging the sun can carry the tune from any seat to all the others" {
  plan = each(Plan.long, Plan.tall)
  var reached: List<SeatNumber> = [each(0..seat_count)], done = 0
  while done < reached.size {
    for bearing in 0..=arch_steps by 100 {
      light = Light { plan, sun: sun.place(plan, bearing) }
      for seat in 0..seat_count {
        if not reached.has(seat) and light.lands(reached[done], seat) { reached.push(seat) }
      }
    }

    done += 1
  }

  expect reached.size == seat_count
}

test "the arch has no gaps, and pointing at it finds the same bearing" (
  plan: Plan,
  bearing: Bearing,
) {
  here = sun.place(plan, bearing)
  expect here.distance(sun.place(plan, max(bearing - 1, 0))) < 0.5
  expect (sun.bearing_nearest(plan, here) - bearing).abs() <= 5
}

test "the sun settles on its goal, and stays on the arch" (from: Bearing, steps: i16) {
  var swung = Sun(from)
  swung.swing_by(steps)
  for _ in 0..150 { swung.glide(16) }
  expect swung.bearing == (from + steps).clamp(0, 10_000)
}

test "no two patches ever rest on one passenger" {
  plan = each(Plan.long, Plan.tall)
  for bearing in 0..=arch_steps {
    light = Light { plan, sun: sun.place(plan, bearing) }
    for seat in 0..seat_count {
      expect List.filled_by(seat_count, from => light.lands(from, seat)).count(it => it) <= 1
    }
  }
}

test "no patch ever rests on two passengers" {
  plan = each(Plan.long, Plan.tall)
  for bearing in 0..=arch_steps {
    light = Light { plan, sun: sun.place(plan, bearing) }
    for from in 0..seat_count {
      expect List.filled_by(seat_count, seat => light.lands(from, seat)).count(it => it) <= 1
    }
  }
}

test "a patch that reaches the line from a face to its lap always lands" {
  plan = each(Plan.long, Plan.tall)
  for bearing in 0..=arch_steps {
    light = Light { plan, sun: sun.place(plan, bearing) }
    for from in 0..seat_count {
      for seat in 0..seat_count {
        offset = light.patch(from).minus(plan.face(seat))
        nearest = Point(0.0, offset.y.clamp(0.0, 115.0))
        if offset.distance(nearest) <= 56.0 { expect light.lands(from, seat) }
      }
    }
  }
}

test "at every bearing, each patch is beyond its halo, in line with the sun, and off its singer" {
  plan = each(Plan.long, Plan.tall)
  for bearing in 0..=arch_steps {
    light = Light { plan, sun: sun.place(plan, bearing) }
    for seat in 0..seat_count {
      (halo, patch) = (plan.face(seat), light.patch(seat))
      detour = light.sun.distance(halo) + halo.distance(patch) - light.sun.distance(patch)
      expect detour < 0.000001 and 200.0 < halo.distance(patch) < 400.0
      expect not light.lands(seat, seat)
    }
  }
}
