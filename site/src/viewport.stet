// Fits a picture to the canvas, whatever its size.
import ./rules/plan { Plan }
import ./rules/point { Point }

pub data Area { left: F64, top: F64, width: F64, height: F64 }

pub fn Area.new(left: F64, top: F64, width: F64, height: F64) -> Area {
  Area { left, top, width, height }
}

// The square that reaches this far from the origin.
pub fn Area.around(reach: F64) -> Area { Area(-reach, -reach, 2.0 * reach, 2.0 * reach) }

pub fn Area.right(self) -> F64 { @left + @width }
pub fn Area.bottom(self) -> F64 { @top + @height }

// The part of a picture that the canvas shows, and how many pixels there are to one of its units.
pub data Viewport { area: Area, scale: F64 }

// Shows all of `subject`, as large as it can be, in the middle of a canvas of this many pixels.
pub fn fit(subject: Area, pixels: Point) -> Viewport {
  scale = min(pixels.x / subject.width, pixels.y / subject.height)
  size = pixels.times(1.0 / scale)
  left = subject.left - (size.x - subject.width) / 2.0
  top = subject.top - (size.y - subject.height) / 2.0
  Viewport { area: Area(left, top, size.x, size.y), scale }
}

pub fn plan_for(pixels: Point) -> Plan {
  if pixels.x > 1.12 * pixels.y { :long } else { :tall }
}

pub fn of_bus(pixels: Point) -> Viewport {
  size = plan_for(pixels).size()
  fit(Area(0.0, 0.0, size.x, size.y), pixels)
}

pub fn of_rose(pixels: Point) -> Viewport { fit(Area.around(570.0), pixels) }

// Where on the picture the pointer is.
pub fn Viewport.spot(self, event: PointerEvent) -> Point {
  Point(
    @area.left + @area.width * event.x / event.width,
    @area.top + @area.height * event.y / event.height,
  )
}

expect fit(Area.around(50.0), Point(400.0, 200.0))
  == Viewport { area: Area(-100.0, -50.0, 200.0, 100.0), scale: 2.0 }

expect plan_for(Point(1280.0, 680.0)) == :long and plan_for(Point(390.0, 600.0)) == :tall
