// The rose at the terminus, and what the visitor can do there.
import test_tabs { BrowserTab, TestColor, becomes_true, css, wait }
import ./paint/tracery
import ./painted {
  brightness, glass_of, halo_of, on_rose, original_in_rose, rose_pixel, wheel, wheel_at,
}
import ./rules/point { Point, polar }
import ./rules/rose { Roundel }
import ./twin { play_well }
import ./visitor {
  board, notes, open_rose, pass_to_three, plaques, ride_again, skip_to_rose, story, take_short_ride,
}

with test_tabs

// Where the rose of `pass_to_three` should put each descendant.
const pavel = Point(0.0, -216.0)
const omar = Point(374.1, 216.0)
const pearl = Point(-374.1, 216.0)

// How far out each pane of a petal shows.
const petal_reaches = [130.0, 172.0, 216.0, 262.0, 310.0, 360.0, 410.0, 462.0]

// Leads are pale, and the glass behind them is deeply colored.
fn is_lead(tab: BrowserTab, reach: F64, degrees: F64) -> Bool {
  color = on_rose(tab, polar(reach, degrees.to_radians()))
  min(color.r, min(color.g, color.b)) > 160
}

fn is_gilded(tab: BrowserTab, reach: F64, degrees: F64) -> Bool {
  color = on_rose(tab, polar(reach, degrees.to_radians()))
  is_lead(tab, reach, degrees) and color.r > color.b + 35
}

test "the rose holds each halo of the ride, leaded to the one that it was caught from" {
  set_time_limit(2m)
  tab = pass_to_three()
  halos = List.filled_by(4, seat => halo_of(tab, seat))
  expect Set.of(halos).size == 4
  skip_to_rose(tab)
  expect tab.is_visible(
    "One jingle got on, and 4 got off. The furthest is 2 hops from the original."
  )
  expect original_in_rose(tab) == halos[1]
  expect wheel_at(tab, pavel, 37.0) == halos[2]
  expect wheel_at(tab, omar, 37.0) == halos[3]
  expect wheel_at(tab, pearl, 37.0) == halos[0]
  expect is_lead(tab, 130.0, 0.0) and is_lead(tab, 130.0, 240.0) and is_lead(tab, 340.0, 240.0)

  // Omar's lead comes round from Pavel, and not out from the middle.
  expect is_lead(tab, 216.0, 60.0) and is_lead(tab, 340.0, 120.0)
  expect not is_lead(tab, 130.0, 120.0) and not is_lead(tab, 216.0, 300.0)

  // Pearl's petals spell her tune, and the fifth pane, which she stained ruby, has the white bead.
  expect petal_reaches.map(reach => glass_of(on_rose(tab, polar(reach, 4.787)))) == halos[0]
  expect on_rose(tab, pearl.plus(polar(47.0, 0.393))).b > 160
}

test "no version is lost by hiding the tab, turning the screen, muting, or skipping at a stop" {
  set_time_limit(2m)
  tab = pass_to_three()
  tab.hide()
  wait(1m)
  tab.show()
  tab.resize(390, 800)
  for key in ["m", "left", "b"] { tab.press(key) }
  wait(500ms)
  expect tab.is_visible("Four get off, and four fresh pairs of ears get on.")
  expect tab.name_of(css("canvas")).ends_with("Humming: Pearl, Nadia, Pavel, Omar.")
  skip_to_rose(tab)
  expect tab.texts(css("[aria-level]"))
    == ["Nadia the original", "Pavel a → cheese", "Omar at → leek", "Pearl at → duck"]
}

test "a ride in which nobody catches the tune still has a rose, and the next keeps its panes" {
  set_time_limit(2m)
  tab = board()
  tab.click("Pane 1, Sleep: pink")
  tab.click("Start the ride")
  skip_to_rose(tab)
  expect tab.is_visible("Nobody caught the jingle. Dave will be disappointed.")
  expect original_in_rose(tab)[0] == :ruby
  ride_again(tab)
  expect notes(tab) == "do sol la mi fa sol re do" and halo_of(tab, 1)[0] == :ruby
  expect story(tab).ends_with("is humming a mattress ad.") and not story(tab).starts_with("Nadia")
  expect tab.is_enabled("Pane 1, Sleep: ruby")
}

test "left to itself, the bus reaches the terminus with everybody's version" {
  set_time_limit(3m)
  tab = board()
  tab.click("Start the ride")
  wait(73s)
  expect tab.name_of(css("canvas")).starts_with("A stained glass bus at The Terminus.")
  wait(1500ms)
  expect tab.name_of(css("canvas")) == "A rose window of 12 versions of the jingle."
}

// The panes of a roundel that have a pearl on them. No glass is so nearly white.
fn pearls_on(tab: BrowserTab, roundel: Roundel) -> List<Int> {
  var found = List<Int>()
  for at, spot in wheel(roundel.center(), 0.88 * roundel.radius) {
    color = on_rose(tab, spot)
    if min(color.r, min(color.g, color.b)) > 160 { found.push(at) }
  }

  found
}

fn expect_tunes_painted(tab: BrowserTab, roundels: [Roundel]) {
  // The pane that's being sung glows, so this waits for the breath between rounds.
  expect becomes_true(4s, () => tab.count(css(".sung")) == 0)
  painted = roundels.map(roundel => wheel_at(tab, roundel.center(), 0.68 * roundel.radius))
  for number, roundel in roundels {
    expect painted[number] == roundel.version.tune.map(pane => pane.glass)

    // The pearl is on the one pane that's seen to differ from the parent's.
    parent = roundel.version.source?.parent else number
    changes = List.filled_by(8, at => at).filter(at => painted[number][at] != painted[parent][at])
    expect changes.size == min(number, 1) and pearls_on(tab, roundel) == changes
  }
}

// No lead, roundel or roundel's shadow is over this spot.
fn is_bare(roundels: [Roundel], spot: Point) -> Bool {
  roundels.all(roundel => {
    spot.distance(roundel.center()) >= 1.4 * roundel.radius
      and roundel.lead.all(step => step.distance(spot) >= 12.0)
  })
}

fn expect_petals_painted(tab: BrowserTab, roundels: [Roundel]) {
  var seen = Set<Size>()
  for petal in tracery.petals(roundels) {
    for at, reach in petal_reaches {
      // A lead may run right up the middle of a petal.
      spots = [0.5, 0.25, 0.75].map(it => polar(reach, petal.from + it * (petal.to - petal.from)))
      spot = spots.first_where(it => is_bare(roundels, it)) else continue
      expect glass_of(on_rose(tab, spot)) == roundels[petal.number].version.tune[at].glass
      seen.add(petal.number)
    }
  }

  expect seen.size == roundels.size - 1
}

fn expect_leads_painted(tab: BrowserTab, roundels: [Roundel]) {
  for roundel in roundels {
    parent = roundels[roundel.version.source?.parent else continue]
    showing = roundel.lead.filter(spot => {
      [parent, roundel].all(end => spot.distance(end.center()) > end.radius)
    })

    halfway = showing[showing.size / 2]
    expect is_lead(tab, halfway.length(), halfway.angle().to_degrees())
  }
}

// The tally, the caption, and each row of the family tree with its depth.
fn panel_words(tab: BrowserTab) -> List<Text> {
  rows = css("[aria-level]")
  depths = List.filled_by(30, depth => tab.count(css("[aria-level='{depth}']")))
  tab.texts(css("header p, .story")) + tab.texts(rows) + depths.map(count => "{count}")
}

// The color of each roundel's brow, and of its hair or hat.
fn faces_on(tab: BrowserTab, roundels: [Roundel]) -> List<TestColor> {
  roundels.flat_map(roundel => {
    [-0.11, -0.33].map(up => on_rose(tab, roundel.center().plus(Point(0.0, up * roundel.radius))))
  })
}

test "a well played ride's rose shows every version's panes, pearl, petals and lead" {
  set_time_limit(10m)
  twin = play_well(_ => {})
  tab = twin.tab

  // There are only twelve seats, so most of these singers have got off.
  expect tab.name_of(css("canvas")) == "A rose window of 29 versions of the jingle."
  roundels = rose.assemble(twin.ride.cabin.lineage)
  expect_leads_painted(tab, roundels)
  expect_tunes_painted(tab, roundels)
  expect_petals_painted(tab, roundels)

  // A rim is under two pixels wide, so it takes a sharper screen to be sure that it fills one.
  tab.resize(1280, 800, pixel_ratio: 2.0)
  wait(750ms)
  for roundel in roundels {
    ivory_rim = roundel.center().plus(polar(0.97 * roundel.radius, 0.0))
    expect brightness(on_rose(tab, ivory_rim)) > 200
  }

  // The rose is glazed afresh for a phone.
  tab.resize(390, 800, pixel_ratio: 2.0)
  wait(750ms)
  expect_tunes_painted(tab, roundels)
}

test "after a reload, a well played ride's rose is as it was at its terminus" {
  set_time_limit(10m)
  twin = play_well(_ => {})
  tab = twin.tab
  roundels = rose.assemble(twin.ride.cabin.lineage)

  // The family tree draws only the rows that are near the screen.
  tab.resize(1280, 1800)
  wait(750ms)
  expect tab.count(css("[aria-level]")) == 29
  expect becomes_true(4s, () => tab.count(css(".sung")) == 0)
  (noted, faces) = (panel_words(tab), faces_on(tab, roundels))
  tab.reload()
  tab.click("Roses")
  expect plaques(tab) == ["Rose 1 29 versions"]
  open_rose(tab, 1)
  wait(750ms)
  expect_tunes_painted(tab, roundels)
  expect panel_words(tab) == noted and faces_on(tab, roundels) == faces
  expect_leads_painted(tab, roundels)
  for roundel in roundels {
    pixel = rose_pixel(tab, roundel.center())
    tab.point_at(css("canvas"), pixel.x, pixel.y)
    tab.pointer_down()
    tab.pointer_up()
    expect story(tab).starts_with("{roundel.version.singer.name} ")
    expect notes(tab) == roundel.version.tune.map(pane => Text(pane.glass.note)).join(" ")
  }

  tab.click("Back")
  expect plaques(tab) == ["Rose 1 29 versions"]
  tab.click("Back")
  expect tab.is_visible("Start the ride") and story(tab).ends_with("is humming a mattress ad.")
  expect notes(tab) == "do′ sol la mi fa sol re do"
}

test "a version can be picked from the rose or from the family tree" {
  set_time_limit(2m)
  tab = pass_to_three()
  skip_to_rose(tab)
  expect tab.texts(css("[aria-level='1']")) == ["Nadia the original"]
  expect tab.texts(css("[aria-level='2']")) == ["Pavel a → cheese", "Pearl at → duck"]
  expect tab.texts(css("[aria-level='3']")) == ["Omar at → leek"]
  expect is_gilded(tab, 130.0, 240.0) and not is_gilded(tab, 130.0, 0.0)
  pixel = rose_pixel(tab, omar)
  tab.point_at(css("canvas"), pixel.x, pixel.y)
  tab.pointer_down()
  tab.pointer_up()
  expect story(tab) == "Omar caught it from Pavel: “at” became “leek”, in pink."
  expect notes(tab) == "do′ sol sol mi do′ sol re do"
  wait(250ms)
  expect is_gilded(tab, 130.0, 0.0) and not is_gilded(tab, 130.0, 240.0)
  tab.click(css("[aria-level='2']", showing: "Pearl"))
  expect story(tab) == "Pearl caught it from Nadia: “at” became “duck”, in ruby."

  // The bus waits for somebody who's looking, and their choice doesn't follow them onto the next.
  wait(25s)
  tab.click("Ride again")
  expect notes(tab) == "do′ sol la mi fa sol re do"

  // Nor does the old rose.
  wait(1s)
  tab.click("Start the ride")
  skip_to_rose(tab)
  expect not is_lead(tab, 130.0, 0.0) and not is_lead(tab, 130.0, 240.0)
}

test "another ride begins after half a minute, unless the visitor stays" {
  set_time_limit(3m)
  tab = board()
  tab.click("Start the ride")
  skip_to_rose(tab)
  tab.click("Stay")
  wait(26s)
  ride_again(tab)
  tab.click("Start the ride")
  skip_to_rose(tab)
  expect tab.is_visible("Next ride in 25 s.")
  wait(25s)
  expect tab.is_visible("Start the ride")
}

test "saving the rose, or the wheel or a key in the family tree, makes the bus wait" {
  set_time_limit(5m)
  tab = board()
  take_short_ride(tab)
  tree = css("[role='tree']")
  expect tab.is_visible("Next ride in 25 s.")
  each(tab.click("Save the rose"), tab.scroll_by(tree, 0.0, 20.0), tab.press_in(tree, "shift"))
  expect tab.is_visible("The bus will wait.")
  wait(35s)
  expect tab.name_of(css("canvas")) == "A rose window of 2 versions of the jingle."
}

test "the rose can be saved as a picture, once it has finished assembling" {
  set_time_limit(2m)
  tab = board()
  tab.click("Start the ride")
  tab.click("Skip to the terminus")
  wait(2500ms)
  tab.click("Save the rose")
  wait(1s)
  expect tab.downloads().is_empty()
  expect becomes_true(10s, () => tab.downloads().size == 1)
  expect tab.downloads()[0].name == "jingle-rose.png"
    and tab.downloads()[0].body[1..].starts_with("PNG")
}

test "somebody who's still pressing the bell as the bus arrives keeps their rose" {
  set_time_limit(2m)
  tab = pass_to_three()
  bell = tab.bounding_box("Ring the bell")
  tab.click("Skip to the terminus")
  for _ in 0..6 {
    wait(500ms)
    tab.point_at(css("main"), bell.x + bell.width / 2.0, bell.y + bell.height / 2.0)
    tab.pointer_down()
    tab.pointer_up()
  }

  expect tab.name_of(css("canvas")) == "A rose window of 4 versions of the jingle."
}
