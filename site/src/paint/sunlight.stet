// The sun, the arch that it runs on, and its rays.
import browser
import math { pi, tau }
import ../rules/plan { Plan }
import ../rules/point { Point, origin, polar }
import ../rules/sun { arch_steps }
import ../rules/tune { Tune, pane_count }
import ../viewport { Area }
import ./glazier { fill, piece, stroke }
import ./halo
import ./layer { Layer, Pen }
import ./shapes { circle, oval, polygon }
import ./tint { Tint, gilt }

pub fn arch(pen: Pen, plan: Plan) {
  stations = List.filled_by(201, at => sun.place(plan, at * arch_steps / 200))
  stroke(pen, shapes.line(stations), 13.0)
  stroke(pen, shapes.line(stations), 6.5, color: gilt.css())
  for at in 0..stations.size by 5 { piece(pen, circle(stations[at], 7.5), tint.ivory, lead: 2.4) }
}

pub fn face(scale: F64) -> Layer {
  Layer(Area.around(62.0), scale, pen => {
    pen.scale(0.82, 0.82)
    for _ in 0..8 {
      piece(pen, "M-10 -32 Q-16 -46 -4 -52 Q2 -56 0 -64 Q16 -52 8 -44 L10 -32 Z", tint.of(:amber))
      pen.rotate(tau / 16.0)
      piece(pen, "M-11 -32 L0 -70 L11 -32 Z", tint.of(:gold))
      pen.rotate(tau / 16.0)
    }

    piece(pen, circle(origin, 37.0), tint.of(:gold).lighter(16.0), lead: 3.5)
    for x in [-21.0, 21.0] { fill(pen, oval(x, 9.0, 7.0, 5.0), "#ff702060") }
    stroke(
      pen,
      "M-22 -6 q8 -9 16 0 M6 -6 q8 -9 16 0 M1 -2 l3 10 h-6 M-13 16 q13 13 26 0",
      2.4,
      color: "#5a2606",
    )
  })
}

// White light on its way from the sun to a halo.
pub fn ray(pen: Pen, from: Point, to: Point) {
  aside = polar(halo.radius * 0.8, to.minus(from).angle() + pi / 2.0)
  light = fading(pen, from, to, gilt.lighter(22.0), [0.4, 0.3, 0.24, 0.18, 0.0])
  lighten(pen, [from, to.plus(aside), to.minus(aside)], light)
}

// Colored light on its way from a halo to its patch, in a ribbon for each pane.
pub fn beam(pen: Pen, tune: Tune, from: Point, to: Point) {
  start = from.toward(to, 30.0 / from.distance(to))
  ribbon = polar(13.0, to.minus(from).angle() - pi / 2.0)
  for at, pane in tune {
    near = ribbon.times(F64(at - pane_count / 2))
    far = near.plus(ribbon)
    corners = [
      start.plus(near.times(1.25)),
      start.plus(far.times(1.25)),
      to.plus(far),
      to.plus(near),
    ]
    lighten(pen, corners, fading(pen, start, to, tint.of(pane.glass), [0.0, 0.6, 0.55, 0.4, 0.0]))
  }
}

// A color that passes evenly through these strengths between two points.
fn fading(pen: Pen, from: Point, to: Point, color: Tint, strengths: [F64]) -> CanvasGradient {
  light = pen.create_linear_gradient(from.x, from.y, to.x, to.y)
  for at, opacity in strengths {
    light.add_color_stop(F64(at) / F64(strengths.size - 1), color.css(opacity: opacity))
  }

  light
}

fn lighten(pen: Pen, corners: [Point], light: CanvasGradient) {
  pen.save()
  pen.global_composite_operation = :lighter
  pen.fill_style = light
  pen.fill(Path2D(polygon(corners)))
  pen.restore()
}
