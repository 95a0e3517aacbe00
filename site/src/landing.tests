// Ties the rules' landings to what's painted: the patch, and the passenger under it.
import test_tabs { BrowserTab, TestColor, becomes_true, css, wait }
import ./paint/figure { seams }
import ./painted { colors_on_bus, glass_of, halo_at, on_bus, wheel }
import ./rules/light { Light }
import ./rules/plan { Plan, SeatNumber, seat_count }
import ./rules/point { Point, polar }
import ./rules/ride { first_singer }
import ./rules/sun { arch_steps }
import ./rules/tune { Glass, Tune, advertisement }
import ./twin { Twin }
import ./visitor { board_bus, story }

with test_tabs

// Four fifths of each glass's red, green and blue. A patch adds light to whatever is under it, so
// it's at least this bright on any coat.
table least_light(glass: Glass) -> (Int, Int, Int) {
  :ruby      => (196, 20, 38)
  :amber     => (204, 100, 25)
  :gold      => (204, 178, 29)
  :emerald   => (20, 160, 54)
  :turquoise => (12, 192, 192)
  :sapphire  => (44, 96, 201)
  :violet    => (133, 64, 194)
  :pink      => (202, 96, 159)
}

fn is_lit_through(color: TestColor, glass: Glass) -> Bool {
  (red, green, blue) = least_light(glass)
  color.r >= red and color.g >= green and color.b >= blue
}

// A halo keeps its own colors, whatever light is passing. With its pearls, it's 75 in radius.
fn is_in_halo(twin: Twin, spot: Point) -> Bool {
  List.filled_by(seat_count, at => at).any(at => {
    twin.ride.cabin.seats[at].version() is not none and twin.plan.face(at).distance(spot) < 75.0
  })
}

// Reads each pane twice, clear of the patch's heart, where they blur together. A bright coat can
// tip a pane's hue over to the next glass's, so only most of the hues have to be exact.
fn shows_patch(twin: Twin, center: Point, tune: Tune) -> Bool {
  spots = wheel(center, 32.0) + wheel(center, 48.0)
  var true_hues = 0, tipped_hues = 0
  for at, color in colors_on_bus(twin.tab, spots) {
    if is_in_halo(twin, spots[at]) { continue }
    if not is_lit_through(color, tune[at % 8].glass) { return false }
    if glass_of(color) == tune[at % 8].glass { true_hues += 1 } else { tipped_hues += 1 }
  }

  true_hues > tipped_hues
}

fn patch_from(twin: Twin, seat: SeatNumber) -> Point {
  (twin.ride.light(twin.plan) else panic("the light is out")).patch(seat)
}

test "at every notch of the sun, on either bus, the patch is painted where the rules have it" {
  set_time_limit(5m)
  var twin = Twin(each(Plan.long, Plan.tall)), seen = 0
  for turn in 0..=100 {
    // The sun leaps about, so that nobody catches the tune and the bus stays at the depot.
    twin.slide_sun(turn * 37 % 101)
    twin.advance()
    patch = patch_from(twin, first_singer)

    // The lowest suns throw it over the top of the picture.
    if patch.y < 48.0 { continue }
    expect shows_patch(twin, patch, advertisement)
    seen += 1
  }

  expect twin.ride.stage == :depot and seen >= 70
}

test "no patch is found a little way from its place, or at a stop" {
  set_time_limit(2m)
  var twin = Twin(each(Plan.long, Plan.tall))
  patch = patch_from(twin, first_singer)
  expect shows_patch(twin, patch, advertisement)
  expect not wheel(patch, 14.0).any(beside => shows_patch(twin, beside, advertisement))
  twin.ring_bell()
  twin.advance()
  expect not shows_patch(twin, patch, advertisement)
}

// The arc is pale gold on a dark blue arch.
fn has_arc(tab: BrowserTab, face: Point) -> Bool {
  color = on_bus(tab, face.x, face.y - 70.0)
  min(color.r, color.g) > 190
}

test "a patch on a sleeve or on the knees passes the tune on" {
  set_time_limit(2m)
  (plan, notch, seat, name) = each(
    (Plan.long, 39, 7, "Derek"),
    (Plan.long, 29, 2, "Pavel"),
    (Plan.tall, 43, 4, "Aidan"),
    (Plan.tall, 49, 4, "Aidan"),
  )
  tab = board_bus(plan)
  tab.type("Swing the sun", "{notch}")
  wait(750ms)
  expect has_arc(tab, plan.face(seat))
  expect becomes_true(2250ms, () => story(tab).starts_with("{name} caught it from Nadia"))
  expect tab.name_of(css("canvas")).ends_with("Humming: Nadia, {name}.")

  // The stained pane's flare has to fade before the halos can be compared.
  tab.key_down("h")
  wait(3s)
  (hers, his) = (halo_at(tab, plan.face(first_singer)), halo_at(tab, plan.face(seat)))
  expect List.filled_by(8, at => hers[at] != his[at]).count(it => it) == 1
}

test "the opening sun lands on nobody, and nor does the rim of a patch" {
  set_time_limit(2m)
  (plan, notch) =
    each((Plan.long, 30), (Plan.long, 40), (Plan.tall, 30), (Plan.tall, 42), (Plan.tall, 51))
  tab = board_bus(plan)
  if notch != 30 { tab.type("Swing the sun", "{notch}") }
  wait(5s)
  expect tab.name_of(css("canvas")) == "A stained glass bus at The Depot. Humming: Nadia."
  for seat in 0..seat_count {
    expect seat == first_singer or not has_arc(tab, plan.face(seat))
  }
}

test "a misheard word's ribbon doesn't cover a patch on the knees of the listener above" {
  set_time_limit(2m)
  var twin = Twin(:long)
  twin.slide_sun(32)
  while twin.ride.stage == :depot { twin.advance() }
  expect story(twin.tab).starts_with("Ursula caught it")
  twin.tab.key_down("h")
  twin.tab.type("Swing the sun", "29")
  patch = Light { plan: :long, sun: sun.place(:long, 2900) }.patch(first_singer)
  for _ in 0..3 {
    wait(250ms)
    expect shows_patch(twin, patch, advertisement)
  }

  expect has_arc(twin.tab, twin.plan.face(2))

  // The patch's rim reaches her halo, which keeps its own colors.
  expect halo_at(twin.tab, twin.plan.face(8))
    == twin.ride.cabin.lineage.versions[1].tune.map(pane => pane.glass)
}

// The ride goes on until every seat has both thrown a patch on a listener and had one. The frame of
// the catch itself is left out, since a patch pales on somebody who's humming.
test "in every frame and seat, a listener has the patch of the tune that they hear on them" {
  set_time_limit(10m)
  var twin = Twin(each(Plan.long, Plan.tall))
  var frames = 0, casters = Set<Int>(), hearers = Set<Int>()
  while casters.size < 12 or hearers.size < 12 {
    expect not twin.ride.is_over()
    if frames % 6 == 0 { twin.slide_sun(frames / 6 * 14 % 101) }
    twin.ring_bell()
    twin.advance()
    frames += 1
    cabin = twin.ride.cabin
    for at, seat in cabin.seats {
      :listening(heard, _) = seat.mood else continue
      from = cabin.seats.find_where(it => it.version() == heard) else panic("its singer is aboard")
      expect shows_patch(twin, patch_from(twin, from), cabin.lineage.versions[heard].tune)

      // No halo comes near enough to hide any of the heart.
      expect not wheel(patch_from(twin, from), 24.0).any(spot => is_in_halo(twin, spot))
      casters.add(from)
      hearers.add(at)
    }
  }
}

// Spots all the way round the line from a face to its lap, at this distance from it.
fn outline(face: Point, distance: F64) -> List<Point> {
  var spots = List<Point>()
  for step in 0..12 {
    arc = polar(distance, (15.0 * F64(step) - 90.0).to_radians())
    down = 115.0 * F64(step) / 12.0
    spots.extend([arc, Point(distance, down)])
    spots.extend([Point(0.0, 115.0).minus(arc), Point(-distance, 115.0 - down)])
  }

  spots.map(spot => face.plus(spot))
}

fn sleeves_and_knees(face: Point) -> List<Point> {
  seams(6).filter(spot => spot.x.abs() > 40.0 or spot.y > 155.0).map(spot => face.plus(spot))
}

// Where to look for a passenger. The outermost spots stop at the lap, to keep clear of their name.
fn probes(face: Point) -> List<Point> {
  outline(face, 12.0)
    + outline(face, 30.0)
    + sleeves_and_knees(face)
    + outline(face, 72.0).filter(spot => spot.y <= face.y + 115.0)
}

// The arch behind a face is blue, and no skin is.
fn is_vacant(tab: BrowserTab, face: Point) -> Bool {
  cheek = colors_on_bus(tab, [face.plus(Point(-12.0, 11.0))])[0]
  cheek.b > cheek.r + 20
}

// Rings the bell, and finds each newcomer as the spots that change when they fill the empty seat.
fn watch_boarding(tab: BrowserTab, plan: Plan, edit figures: Map<SeatNumber, List<Point>>) {
  tab.press("b")
  wait(1100ms)
  var backdrops = Map<SeatNumber, List<TestColor>>()
  for seat in 0..seat_count {
    if not figures.has(seat) and is_vacant(tab, plan.face(seat)) {
      backdrops[seat] = colors_on_bus(tab, probes(plan.face(seat)))
    }
  }

  wait(1050ms)
  for seat, backdrop in backdrops {
    spots = probes(plan.face(seat))
    figures[seat] = []
    for at, now in colors_on_bus(tab, spots) {
      was = backdrop[at]
      change = (now.r - was.r).abs() + (now.g - was.g).abs() + (now.b - was.b).abs()
      if change > 30 { figures[seat].push(spots[at]) }
    }
  }
}

// The middle of every patch that can land on this seat.
fn landings(plan: Plan, seat: SeatNumber) -> List<Point> {
  var found = List<Point>()
  for bearing in 0..=arch_steps {
    light = Light { plan, sun: sun.place(plan, bearing) }
    for from in 0..seat_count {
      if light.lands(from, seat) { found.push(light.patch(from)) }
    }
  }

  found
}

test "at every bearing and in every seat, a patch that lands is on the painted passenger" {
  set_time_limit(5m)
  plan = each(Plan.long, Plan.tall)
  tab = board_bus(plan)
  var figures = Map<SeatNumber, List<Point>>()
  while figures.size < seat_count {
    expect not tab.is_visible(css(".terminus"))
    watch_boarding(tab, plan, edit figures)
    wait(6500ms)
  }

  for seat, figure in figures {
    patches = landings(plan, seat)
    expect not patches.is_empty()

    // Some of the passenger is under the inner half of the patch, which is 56 in radius.
    expect patches.all(patch => figure.any(spot => spot.distance(patch) <= 28.0))

    // Nor are they painted so wide or tall that a patch could sit squarely on them for nothing.
    expect not outline(plan.face(seat), 72.0).any(spot => figure.has(spot))
  }
}
