// The glass of the rose window, round the origin.
import browser
import math { tau }
import ../rules/point { Point, origin, polar }
import ../rules/rose { Roundel }
import ../rules/tune { Tune }
import ../viewport { Area, Viewport }
import ./glazier { fill, glow, mosaic, piece, stroke, weather }
import ./halo
import ./head
import ./layer { Layer, Pen, placed }
import ./shapes { circle, quatrefoil, wedge, xy }
import ./tint { Tint, gilt, ivory }

pub const petal_tip = 502.0
pub const rim = 556.0

const fewest_petals = 20

// Where each pane of a petal begins, and the last one ends.
const pane_edges = [80.0, 130.0, 172.0, 216.0, 262.0, 310.0, 360.0, 410.0, 462.0]

// A version's slice of the rose is filled with petals, which spell its tune from the middle
// outward.
pub data Petal { number: Size, from: F64, to: F64 }

// A slice reaches halfway to the next version on each side. A wide one has more petals, so that
// they're all much the same size.
pub fn petals(roundels: [Roundel]) -> List<Petal> {
  // If nobody caught the tune, the original has the whole rose.
  first = min(roundels.size - 1, 1)
  slices = roundels.size - first
  spokes = List
    .filled_by(slices, at => {
      angle = roundels[first + at].setting.angle
      (angle - tau * (angle / tau).floor(), first + at)
    })
    .sorted_by(spoke => spoke.0)

  usual_width = tau / F64(slices * fewest_petals.ceil_div(slices))
  var found = List<Petal>()
  for at, (angle, number) in spokes {
    before = if at == 0 { spokes[slices - 1].0 - tau } else { spokes[at - 1].0 }
    after = if at == slices - 1 { spokes[0].0 + tau } else { spokes[at + 1].0 }
    (start, span) = ((before + angle) / 2.0, (after - before) / 2.0)
    count = (span / usual_width).round().to_int_clamped(low: 1)
    width = span / F64(count)
    for part in 0..count {
      from = start + width * F64(part)
      found.push(Petal { number, from, to: from + width })
    }
  }

  found
}

pub fn corolla(roundels: [Roundel], scale: F64) -> Layer {
  area = Area.around(rim)
  Layer(area, scale, pen => {
    for petal in petals(roundels) {
      version = roundels[petal.number].version
      paint_border(pen, petal, tint.of(version.singer.quirk.coat))
      paint_petal(pen, petal, version.tune)
    }

    for petal in petals(roundels) {
      stroke(pen, shapes.line([origin, polar(rim, petal.from)]), 5.0)
    }

    weather(pen, area)
    glow(pen, origin, 220.0, gilt, 0.45)
  })
}

// The panes overlap like scales, so the outermost is laid first.
fn paint_petal(pen: Pen, petal: Petal, tune: Tune) {
  middle = (petal.from + petal.to) / 2.0
  for at, pane in reverse tune {
    (inner, outer) = (pane_edges[at], pane_edges[at + 1])
    tip = outer * petal_tip / pane_edges[8]
    shoulder = (outer + tip) / 2.0
    outline = "M{xy(polar(inner, petal.from))} L{xy(polar(outer, petal.from))} "
      + "Q{xy(polar(shoulder, petal.from))} {xy(polar(tip, middle))} "
      + "Q{xy(polar(shoulder, petal.to))} {xy(polar(outer, petal.to))} L{xy(polar(inner, petal.to))} Z"
    unevenness = 4.0 * (middle * 37.0 + F64(at) * 2.3).sin()
    piece(pen, outline, tint.of(pane.glass).darker(17.0 + unevenness), lead: 2.0 + outer / 220.0)
    glow(
      pen,
      polar(outer - 8.0, middle),
      12.0 + outer / 16.0,
      tint.of(pane.glass).lighter(6.0),
      0.5,
    )
  }
}

// Beyond each petal's tip is a flower in the color of its singer's coat.
fn paint_border(pen: Pen, petal: Petal, coat: Tint) {
  size = min((petal.to - petal.from) * 230.0, 21.0)
  piece(pen, shapes.sector(450.0, petal_tip, petal.from, petal.to), gilt.lighter(18.0))
  piece(
    pen,
    shapes.sector(petal_tip, rim - 6.0, petal.from, petal.to),
    Tint(232.0, 80.0, 26.0),
    lead: 4.0,
  )
  middle = (petal.from + petal.to) / 2.0
  piece(pen, quatrefoil(polar(526.0, middle), size, tilt: middle), coat.lighter(6.0), lead: 2.0)
  piece(pen, circle(polar(526.0, middle), size * 0.28), ivory, lead: 1.4)
}

// A version's tune as a wheel round its singer's face, with a pearl on the pane that they stained.
pub fn medallion(roundel: Roundel, scale: F64) -> Layer {
  Layer(Area.around(roundel.radius * 1.5), scale, pen => {
    pen.scale(roundel.radius / 100.0, roundel.radius / 100.0)
    pen.shadow_color = tint.lead
    pen.shadow_blur = roundel.radius * scale * 0.4
    fill(pen, circle(origin, 108.0), tint.lead)
    pen.shadow_blur = 0
    for at, pane in roundel.version.tune {
      piece(pen, halo.wheel_outline(at, 48.0, 92.0), tint.of(pane.glass).lighter(3.0), lead: 4.0)
    }

    stroke(pen, circle(origin, 97.0), 6.0, color: ivory.css())
    if roundel.version.source is some(source) {
      piece(
        pen,
        circle(polar(93.0, halo.wheel_angle(F64(source.pane) + 0.5)), 12.0),
        ivory.lighter(8.0),
        lead: 3.5,
      )
    }

    piece(pen, circle(origin, 50.0), Tint(236.0, 66.0, 22.0), lead: 4.0)
    head.paint(pen, roundel.version.singer)
    head.express(pen, :singing(0.8))
  })
}

pub fn bare_wall(viewport: Viewport) -> Layer {
  Layer(viewport.area, viewport.scale, pen => paint_masonry(pen, viewport.area))
}

fn paint_masonry(pen: Pen, area: Area) { mosaic(pen, area, 96.0, _ => Tint(258.0, 36.0, 8.0)) }

// The dark wall of the terminus, with the window's empty frame in it.
pub fn wall(viewport: Viewport) -> Layer {
  Layer(viewport.area, viewport.scale, pen => {
    paint_masonry(pen, viewport.area)
    for number in 0..48 {
      piece(
        pen,
        wedge(rim, rim + 46.0, number, 48),
        tint.slate.darker(10.0 + 3.0 * F64(number % 2)),
      )
    }

    fill(pen, circle(origin, rim + 4.0), tint.lead)
    stroke(pen, circle(origin, rim), 5.0, color: gilt.css())
  })
}

// The colored light that the finished rose pours on the wall.
pub fn radiance(roundels: [Roundel], viewport: Viewport) -> Layer {
  reach = Point(viewport.area.left, viewport.area.top).length() * 1.15

  // It's painted coarsely, which softens it when it's enlarged.
  Layer(Area.around(reach), viewport.scale / 6.0, pen => {
    for at, petal in petals(roundels) {
      color = tint.of(roundels[petal.number].version.tune[at * 3 % 8].glass)
      light = pen.create_radial_gradient(0, 0, rim, 0, 0, reach)
      light.add_color_stop(0, color.lighter(8.0).css(opacity: 0.4))
      light.add_color_stop(0.35, color.css(opacity: 0.12))
      light.add_color_stop(1, color.css(opacity: 0.0))
      pen.fill_style = light
      for narrowing in [0.0, 0.1, 0.2, 0.3, 0.4] {
        gap = (petal.to - petal.from) * narrowing
        pen.fill(Path2D(shapes.sector(rim + 4.0, reach, petal.from + gap, petal.to - gap)))
      }
    }
  })
}
