// Glasswork is slow to paint, so whatever keeps its shape is painted once, on a layer.
import browser
import ../rules/point { Point }
import ../viewport { Area, Viewport }
import ./recovery

pub type Pen = CanvasRenderingContext2D

pub type Layer { canvas: HTMLCanvasElement, own_pen: Pen?, pub readonly area: Area }

// `scale` is how many pixels there are to one unit of the picture.
pub fn Layer.new(area: Area, scale: F64, paint: fn(Pen)) -> Layer {
  canvas = document.create_element("canvas")
  canvas.width = max((area.width * scale).round(), 1.0)
  canvas.height = max((area.height * scale).round(), 1.0)
  own_pen = canvas.get_context("2d")
  if own_pen is some(pen) {
    pen.scale(F64(canvas.width) / area.width, F64(canvas.height) / area.height)
    pen.translate(-area.left, -area.top)
    pen.line_join = :round
    pen.line_cap = :round
    paint(pen)
  }

  Layer { canvas, own_pen, area }
}

pub fn Layer.draw(self, pen: Pen) {
  if @own_pen is some(own) { recovery.count_if_blank(own) }
  pen.draw_image(@canvas, @area.left, @area.top, @area.width, @area.height)
}

// Paints with the origin moved to `spot`, and then puts the pen back as it was.
pub fn placed(pen: Pen, spot: Point, paint: fn()) {
  pen.save()
  pen.translate(spot.x, spot.y)
  paint()
  pen.restore()
}

// Readies the screen's pen to paint in the picture's own units.
pub fn look_through(pen: Pen, viewport: Viewport) {
  scale = viewport.scale
  pen.set_transform(scale, 0, 0, scale, -viewport.area.left * scale, -viewport.area.top * scale)
  pen.line_join = :round
  pen.line_cap = :round
}
