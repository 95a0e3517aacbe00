// Reads back what's painted on the canvas, for the page tests.
import test_tabs { BoundingBox, BrowserTab, TestColor, css }
import ./rules/point { Point, origin, polar }
import ./rules/tune { Glass }

// Where a spot of the bus's picture is on the canvas. The double-decker's is 1604 by 878, and the
// four-decker's is 1004 by 1446.
pub fn bus_pixel(box: BoundingBox, spot: Point) -> Point {
  size = if box.width > box.height { Point(1604.0, 878.0) } else { Point(1004.0, 1446.0) }
  scale = min(box.width / size.x, box.height / size.y)
  Point(box.width, box.height).times(0.5).plus(spot.minus(size.times(0.5)).times(scale))
}

pub fn colors_on_bus(tab: BrowserTab, spots: [Point]) -> List<TestColor> {
  box = tab.bounding_box(css("canvas"))
  spots.map(spot => {
    pixel = bus_pixel(box, spot)
    tab.color_at(css("canvas"), pixel.x, pixel.y)
  })
}

pub fn on_bus(tab: BrowserTab, x: F64, y: F64) -> TestColor { colors_on_bus(tab, [Point(x, y)])[0] }

pub fn rose_pixel(tab: BrowserTab, spot: Point) -> Point {
  box = tab.bounding_box(css("canvas"))
  Point(box.width, box.height).times(0.5).plus(spot.times(min(box.width, box.height) / 1140.0))
}

pub fn on_rose(tab: BrowserTab, spot: Point) -> TestColor {
  pixel = rose_pixel(tab, spot)
  tab.color_at(css("canvas"), pixel.x, pixel.y)
}

pub fn brightness(color: TestColor) -> Int { max(color.r, max(color.g, color.b)) }

// The glass whose hue is nearest to this color's.
pub fn glass_of(color: TestColor) -> Glass {
  hue = (1.732 * F64(color.g - color.b)).atan2(F64(2 * color.r - color.g - color.b)).to_degrees()
  hues = [354, 25, 54, 135, 180, 220, 272, 320]
  Glass.all.min_by(
    glass => ((hue.to_int_clamped() - hues[Int(glass)] + 180).floor_mod(360) - 180).abs()
  ) else panic("there is always some glass")
}

pub fn is_glass(color: TestColor, glass: Glass) -> Bool {
  brightness(color) > 150 and glass_of(color) == glass
}

// The middles of a wheel's panes, this far out. They run clockwise from the lower left.
pub fn wheel(center: Point, reach: F64) -> List<Point> {
  List.filled_by(8, at => center.plus(polar(reach, (202.5 + 45.0 * F64(at)).to_radians())))
}

// The colors of the panes of a wheel in the rose.
pub fn wheel_at(tab: BrowserTab, center: Point, reach: F64) -> List<Glass> {
  wheel(center, reach).map(spot => glass_of(on_rose(tab, spot)))
}

pub fn original_in_rose(tab: BrowserTab) -> List<Glass> { wheel_at(tab, origin, 60.0) }

// The colors of the halo round this face, from left to right.
pub fn halo_at(tab: BrowserTab, face: Point) -> List<Glass> {
  spots = List.filled_by(8, at => face.plus(polar(60.0, 0.52 * (F64(at) - 3.5))))
  colors_on_bus(tab, spots).map(glass_of)
}

// The same for one of the double-decker's seats, whose places are written out here by hand.
pub fn halo_of(tab: BrowserTab, seat: Int) -> List<Glass> {
  halo_at(tab, Point(250.0 + 200.0 * F64(seat % 6), 268.0 + 284.0 * F64(seat / 6)))
}
