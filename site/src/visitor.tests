// What a visitor does and sees, for the page tests.
import json
import test_tabs { BoundingBox, BrowserTab, TestColor, becomes_true, css, open_tab, role, wait }
import ./rules/lineage { Lineage, Provenance }
import ./rules/nave { KeptRose }
import ./rules/passenger { Passenger, with_ticket }
import ./rules/plan { Plan }
import ./rules/point { Point }
import ./rules/tune { Glass, advertisement }

// Opens the page at four frames a second, the fewest at which the ride keeps its full speed.
pub fn board() -> BrowserTab {
  tab = open_tab("/")
  tab.set_frame_rate(4)
  wait(500ms)
  tab
}

// The four-decker is seen on a phone.
pub fn board_bus(plan: Plan) -> BrowserTab {
  tab = board()
  if plan == :tall {
    tab.resize(390, 800, pixel_ratio: 2.0)
    wait(500ms)
  }

  tab
}

// Skips to the terminus as soon as one passenger has caught the tune, and lets the rose assemble.
pub fn take_short_ride(tab: BrowserTab) {
  tab.type("Swing the sun", if tab.bounding_box(css("main")).width < 500.0 { "46" } else { "39" })
  expect becomes_true(3s, () => tab.is_visible("Skip to the terminus"))
  tab.click("Skip to the terminus")
  wait(7s)
}

// Opens a full nave, whose roses have had so many rides that their words are as long as they get.
pub fn open_old_nave() -> BrowserTab {
  tab = board()
  for number in 989..=1000 {
    provenance = Provenance { rose: 988, version: 0, hops: 10_000, rides: 988 }
    singer = Passenger { ..with_ticket(number, 0), name: "Cuthbert" }
    var lineage = Lineage(singer, advertisement, provenance: provenance)
    _ = lineage.pass_on(0, Passenger { ..with_ticket(number, 1), name: "Dunstan" })
    tab.store(:local, "rose/{number}", json.encode(KeptRose { number, lineage }))
  }

  tab.click("Roses")
  tab
}

// What the nave's plaques say.
pub fn plaques(tab: BrowserTab) -> List<Text> {
  if tab.count(css(".plaque")) == 0 { [] } else { tab.texts(css(".plaque")) }
}

pub fn open_rose(tab: BrowserTab, number: Int) {
  tab.click(css(".plaque b", text: "Rose {number}"))
  wait(250ms)
}

pub fn pick(tab: BrowserTab, name: Str) { tab.click(css("[aria-level]", showing: name)) }

pub fn take_on(tab: BrowserTab) {
  tab.click("Take this one on")
  wait(500ms)
}

pub fn remove_rose(tab: BrowserTab, number: Int) {
  tab.click("Remove Rose {number}")
  tab.click("Remove it")
}

// Where a spot of the bus's picture is on the canvas. The double-decker's is 1604 by 878, and the
// four-decker's is 1004 by 1446.
pub fn bus_pixel(box: BoundingBox, spot: Point) -> Point {
  size = if box.width > box.height { Point(1604.0, 878.0) } else { Point(1004.0, 1446.0) }
  scale = min(box.width / size.x, box.height / size.y)
  Point(box.width, box.height).times(0.5).plus(spot.minus(size.times(0.5)).times(scale))
}

pub fn colors_on_bus(tab: BrowserTab, spots: [Point]) -> List<TestColor> {
  box = tab.bounding_box(css("canvas"))
  spots.map(spot => {
    pixel = bus_pixel(box, spot)
    tab.color_at(css("canvas"), pixel.x, pixel.y)
  })
}

pub fn on_bus(tab: BrowserTab, x: F64, y: F64) -> TestColor { colors_on_bus(tab, [Point(x, y)])[0] }

pub fn rose_pixel(tab: BrowserTab, spot: Point) -> Point {
  box = tab.bounding_box(css("canvas"))
  Point(box.width, box.height).times(0.5).plus(spot.times(min(box.width, box.height) / 1140.0))
}

pub fn on_rose(tab: BrowserTab, spot: Point) -> TestColor {
  pixel = rose_pixel(tab, spot)
  tab.color_at(css("canvas"), pixel.x, pixel.y)
}

pub fn point_at_bus(tab: BrowserTab, x: F64, y: F64) {
  pixel = bus_pixel(tab.bounding_box(css("canvas")), Point(x, y))
  tab.point_at(css("canvas"), pixel.x, pixel.y)
}

pub fn drag_sun_to(tab: BrowserTab, x: F64, y: F64) {
  point_at_bus(tab, 234.0, 58.0)
  tab.pointer_down()
  point_at_bus(tab, x, y)
  tab.pointer_up()
}

pub fn brightness(color: TestColor) -> Int { max(color.r, max(color.g, color.b)) }

// The glass whose hue is nearest to this color's.
pub fn glass_of(color: TestColor) -> Glass {
  hue = (1.732 * F64(color.g - color.b)).atan2(F64(2 * color.r - color.g - color.b)).to_degrees()
  hues = [354, 25, 54, 135, 180, 220, 272, 320]
  Glass.all.min_by(
    glass => ((hue.to_int_clamped() - hues[Int(glass)] + 180).floor_mod(360) - 180).abs()
  ) else panic("there is always some glass")
}

pub fn is_glass(color: TestColor, glass: Glass) -> Bool {
  brightness(color) > 150 and glass_of(color) == glass
}

// The middles of a wheel's panes, this far out. They run clockwise from the lower left.
pub fn wheel(center: Point, reach: F64) -> List<Point> {
  List.filled_by(8, at => center.plus(point.polar(reach, (202.5 + 45.0 * F64(at)).to_radians())))
}

pub fn notes(tab: BrowserTab) -> Text { tab.texts(css(".glass")).join(" ") }
pub fn words(tab: BrowserTab) -> Text { tab.texts(css(".word")).join(" ") }
pub fn story(tab: BrowserTab) -> Text { tab.texts(css(".story")).join(" ") }

// The colors that are painted in the halo of this seat, from left to right.
pub fn halo_of(tab: BrowserTab, seat: Int) -> List<Glass> {
  List.filled_by(8, at => {
    spot = Point(250.0 + 200.0 * F64(seat % 6), 268.0 + 284.0 * F64(seat / 6))
      .plus(point.polar(60.0, 0.52 * (F64(at) - 3.5)))
    glass_of(on_bus(tab, spot.x, spot.y))
  })
}

// Whether the terminus's heading, tally, countdown and Stay are all wholly in a window of this
// size.
pub fn is_warning_in_view(tab: BrowserTab, width: F64, height: F64) -> Bool {
  if not tab.is_visible("Stay") { return false }
  panel = tab.bounding_box(css(".terminus"))
  [css("h2"), css("header p"), role(:timer), "Stay"].all(target => {
    box = tab.bounding_box(target)
    box.x >= panel.x
      and box.y >= panel.y
      and box.x + box.width <= min(width, panel.x + panel.width)
      and box.y + box.height <= min(height, panel.y + panel.height)
  })
}
