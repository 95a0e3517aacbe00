// One of the nave's small windows: a rose in a pointed arch, over the eight panes of its opening.
import browser
import ../rules/point { Point, origin }
import ../rules/rose { Roundel }
import ../viewport { Area }
import ./glazier { fill, glow, inside, mosaic, piece, stroke }
import ./layer { Layer, Pen, placed }
import ./rose_scene
import ./shapes { circle, quatrefoil }
import ./tint { Tint, gilt, ivory }
import ./tracery

// The rose is at the origin.
pub const area = Area(-100.0, -150.0, 200.0, 300.0)

const rose_radius = 84.0
const stonework = "M-98 148 V-20 C-98 -84 -50 -124 0 -148 C50 -124 98 -84 98 -20 V148 Z"
const opening = "M-90 140 V-20 C-90 -79 -46 -116 0 -139 C46 -116 90 -79 90 -20 V140 Z"

// With no roundels, it's an empty window that's waiting for its glass.
pub fn window_of(roundels: [Roundel], scale: F64) -> Layer {
  Layer(area, scale, pen => {
    paint_frame(
      pen,
      if roundels.is_empty() { tint.slate.darker(10.0) } else { Tint(228.0, 80.0, 30.0) },
    )
    original = roundels.first() else return
    piece(pen, quatrefoil(Point(0.0, -110.0), 15.0), tint.of(original.version.singer.quirk.coat))
    piece(pen, circle(Point(0.0, -110.0), 4.0), ivory, lead: 1.4)
    for at, pane in original.version.tune {
      placed(pen, Point(21.5 * (F64(at) - 3.5), 136.0), () => {
        piece(pen, "M-9 0 V-28 Q-9 -39 0 -46 Q9 -39 9 -28 V0 Z", tint.of(pane.glass), lead: 2.0)
        glow(pen, Point(0.0, -24.0), 14.0, ivory, 0.3)
      })
    }

    shrinkage = rose_radius / tracery.rim
    pen.scale(shrinkage, shrinkage)
    rose_scene.paint_still(pen, roundels, scale * shrinkage)
  })
}

fn paint_frame(pen: Pen, glass: Tint) {
  piece(pen, stonework, tint.slate)
  inside(pen, opening, () => mosaic(pen, area, 24.0, _ => glass))
  fill(pen, circle(origin, rose_radius), tint.lead)
  for outline in [opening, circle(origin, rose_radius + 1.0)] {
    stroke(pen, outline, 5.0)
    stroke(pen, outline, 2.0, color: gilt.css())
  }
}
