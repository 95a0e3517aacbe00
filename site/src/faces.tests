// Compares each face in the rose with that passenger's face on the bus.
import test_tabs { TestColor, wait }
import ./painted { colors_on_bus, on_rose }
import ./rules/passenger { Passenger }
import ./rules/point { Point }
import ./rules/ride { stop_ms }
import ./rules/rose
import ./twin { Twin, play_well }

with test_tabs

type Feature = skin | crown | beard

// These are clear of the eyes and the mouth, which move, and inside every head.
fn spots_on(feature: Feature) -> List<Point> {
  half: List<(F64, F64)> = match feature {
    :skin => [(0.0, -11.0), (2.0, -12.0), (9.0, 10.0), (12.0, 11.0)]
    :crown => [(3.0, -35.0), (7.0, -34.0), (11.0, -33.0), (9.0, -30.0), (14.0, -28.0), (7.0, -26.0)]
    :beard => [(14.0, 24.0), (16.0, 22.0), (18.0, 20.0), (13.0, 27.0)]
  }

  half.flat_map(((x, y)) => [Point(x, y), Point(-x, y)])
}

// Somebody who isn't humming is under three tenths of a dark blue.
fn unshaded(color: TestColor) -> TestColor {
  TestColor {
    r: (10 * color.r - 3 * 12) / 7,
    g: (10 * color.g - 3 * 8) / 7,
    b: (10 * color.b - 3 * 56) / 7,
  }
}

// A spot may catch a lead or a bubble in one picture and not the other, so this goes by
// the closest third of them.
fn difference(one: [TestColor], other: [TestColor]) -> Int {
  gaps = List.filled_by(one.size, at => {
    (one[at].r - other[at].r).abs()
      + (one[at].g - other[at].g).abs()
      + (one[at].b - other[at].b).abs()
  })

  gaps.sorted()[gaps.size / 3]
}

// Looks at each passenger when they're first seen at the end of a stop, with no light on them.
fn look_at_newcomers(twin: Twin, edit faces: Map<(Passenger, Feature), List<TestColor>>) {
  for at, seat in twin.ride.cabin.seats {
    for feature in Feature.all {
      if faces.has((seat.passenger, feature)) { continue }
      colors = colors_on_bus(twin.tab, spots_on(feature).map(it => twin.plan.face(at).plus(it)))
      faces[(seat.passenger, feature)] = if seat.mood == :quiet {
        colors.map(unshaded)
      } else {
        colors
      }
    }
  }
}

test "each roundel has the skin, the hair or hat, and the beard that its singer had on the bus" {
  set_time_limit(10m)
  var faces = Map<(Passenger, Feature), List<TestColor>>()
  twin = play_well(now => {
    if now.ride.stage == :stopped and now.ride.stage_ms + 250 >= stop_ms {
      look_at_newcomers(now, edit faces)
    }
  })

  // A descendant's face is only some 16 pixels across, so this takes a sharper screen.
  twin.tab.resize(1280, 800, pixel_ratio: 2.0)
  wait(750ms)
  roundels = rose.assemble(twin.ride.cabin.lineage)

  // There are only twelve seats, so most of these singers have got off.
  expect roundels.size > 24
  for roundel in roundels {
    for feature in Feature.all {
      spots = spots_on(feature).map(it => roundel.center().plus(it.times(roundel.radius / 100.0)))
      painted = spots.map(spot => on_rose(twin.tab, spot))

      // The two most alike of the skins differ by 60 or more.
      expect difference(painted, faces[(roundel.version.singer, feature)]) <= 45
    }
  }
}
