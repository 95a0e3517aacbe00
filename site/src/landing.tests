// Ties the rules' landings to what's painted.
import test_tabs { TestColor }
import ./rules/plan { Plan, SeatNumber }
import ./rules/point { Point }
import ./rules/ride { first_singer }
import ./rules/tune { Glass, Tune, advertisement }
import ./twin { Twin }
import ./visitor { colors_on_bus, glass_of, wheel }

with test_tabs

// Four fifths of each glass's red, green and blue. A patch adds light to whatever is under it, so
// it's at least this bright on any coat.
table least_light(glass: Glass) -> (Int, Int, Int) {
  :ruby      => (196, 20, 38)
  :amber     => (204, 100, 25)
  :gold      => (204, 178, 29)
  :emerald   => (20, 160, 54)
  :turquoise => (12, 192, 192)
  :sapphire  => (44, 96, 201)
  :violet    => (133, 64, 194)
  :pink      => (202, 96, 159)
}

fn is_lit_through(color: TestColor, glass: Glass) -> Bool {
  (red, green, blue) = least_light(glass)
  color.r >= red and color.g >= green and color.b >= blue
}

// Reads each pane twice, clear of the patch's heart, where they blur together. A bright coat can
// tip a pane's hue over to the next glass's, so only most of the hues have to be exact.
fn shows_patch(twin: Twin, center: Point, tune: Tune, down_to: F64 = F64.infinity()) -> Bool {
  spots = wheel(center, 32.0) + wheel(center, 48.0)
  var true_hues = 0, tipped_hues = 0
  for at, color in colors_on_bus(twin.tab, spots) {
    if spots[at].y > down_to { continue }
    if not is_lit_through(color, tune[at % 8].glass) { return false }
    if glass_of(color) == tune[at % 8].glass { true_hues += 1 } else { tipped_hues += 1 }
  }

  true_hues > tipped_hues
}

fn patch_from(twin: Twin, seat: SeatNumber) -> Point {
  (twin.ride.light(twin.plan) else panic("the light is out")).patch(seat)
}

test "at every notch of the sun, on either bus, the patch is painted where the rules have it" {
  set_time_limit(5m)
  var twin = Twin(each(Plan.long, Plan.tall)), seen = 0
  for turn in 0..=100 {
    // The sun leaps about, so that nobody catches the tune and the bus stays at the depot.
    twin.slide_sun(turn * 37 % 101)
    twin.advance()
    patch = patch_from(twin, first_singer)

    // The lowest suns throw it over the top of the picture.
    if patch.y < 48.0 { continue }
    expect shows_patch(twin, patch, advertisement)
    seen += 1
  }

  expect twin.ride.stage == :depot and seen >= 70
}

test "no patch is found a little way from its place, or at a stop" {
  set_time_limit(2m)
  var twin = Twin(each(Plan.long, Plan.tall))
  patch = patch_from(twin, first_singer)
  expect shows_patch(twin, patch, advertisement)
  expect not wheel(patch, 14.0).any(beside => shows_patch(twin, beside, advertisement))
  twin.ring_bell()
  twin.advance()
  expect not shows_patch(twin, patch, advertisement)
}

// The ride goes on until every seat has both thrown a patch on a listener and had one. The frame of
// the catch itself is left out, since a patch pales on somebody who's humming.
test "in every frame and seat, a listener has the patch of the tune that they hear on them" {
  set_time_limit(10m)
  var twin = Twin(each(Plan.long, Plan.tall))
  var frames = 0, casters = Set<Int>(), hearers = Set<Int>()
  while casters.size < 12 or hearers.size < 12 {
    expect not twin.ride.is_over()
    if frames % 6 == 0 { twin.slide_sun(frames / 6 * 14 % 101) }
    twin.ring_bell()
    twin.advance()
    frames += 1
    cabin = twin.ride.cabin
    for at, seat in cabin.seats {
      :listening(heard, _) = seat.mood else continue
      from = cabin.seats.find_where(it => it.version() == heard) else panic("its singer is aboard")

      // Below their feet, a misheard word may be floating up from the deck beneath.
      feet = twin.plan.face(at).y + 165.0
      expect shows_patch(
        twin,
        patch_from(twin, from),
        cabin.lineage.versions[heard].tune,
        down_to: feet,
      )
      casters.add(from)
      hearers.add(at)
    }
  }
}
