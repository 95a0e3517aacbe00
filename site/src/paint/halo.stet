// A tune in glass. Its panes run clockwise from the lower left, round the origin.
import browser
import math { pi, tau }
import ../rules/light { patch_radius }
import ../rules/plan { face_radius }
import ../rules/point { Point, origin, polar }
import ../rules/tune { PaneNumber, Tune, pane_count }
import ../viewport { Area }
import ./glazier { fill, glow, piece, stroke }
import ./layer { Layer }
import ./shapes { circle, sector }
import ./tint

pub const radius = 70.0

// A halo stops short of a full circle, so that no pane is hidden behind the shoulders.
const spread = 4.15

fn angle(panes: F64) -> F64 { spread * (panes / F64(pane_count) - 0.5) }

fn pane_outline(at: PaneNumber) -> Text { sector(20.0, radius, angle(F64(at)), angle(F64(at + 1))) }

pub fn pane_middle(at: PaneNumber) -> Point { polar(56.0, angle(F64(at) + 0.5)) }

pub fn pane_at(spot: Point) -> PaneNumber? {
  if not (face_radius <= spot.length() <= radius + 6.0) { return none }
  PaneNumber.of(try ((spot.angle() / spread + 0.5) * F64(pane_count)).floor().to_int())
}

// The same pane where there are no shoulders, and the tune makes a whole wheel.
pub fn wheel_outline(at: PaneNumber, inner: F64, outer: F64) -> Text {
  sector(inner, outer, wheel_angle(F64(at)), wheel_angle(F64(at + 1)))
}

pub fn wheel_angle(panes: F64) -> F64 { pi + tau * panes / F64(pane_count) }

// The glow that a halo spills on the arch behind it.
pub fn aura(tune: Tune, scale: F64) -> Layer {
  Layer(Area.around(radius + 44.0), scale, pen => {
    for at, pane in tune { glow(pen, pane_middle(at), 56.0, tint.of(pane.glass), 0.85) }
  })
}

// The wearer's outline is cut out of the panes. They can then be painted over any light that's
// passing, which keeps their colors true.
pub fn panes(tune: Tune, wearer: Layer, scale: F64) -> Layer {
  Layer(Area.around(radius + 6.0), scale, pen => {
    for at, pane in tune {
      piece(pen, pane_outline(at), tint.of(pane.glass), lead: 3.0)
      glow(pen, pane_middle(at), 17.0, tint.of(pane.glass).lighter(20.0), 0.25)
    }

    for at in 0..=pane_count {
      piece(pen, circle(polar(radius, angle(F64(at))), 3.6), tint.ivory, lead: 1.4)
    }

    pen.global_composite_operation = :destination_out
    wearer.draw(pen)
  })
}

// The pool of colored light that a halo throws.
pub fn patch(tune: Tune, scale: F64) -> Layer {
  Layer(Area.around(patch_radius + 24.0), scale, pen => {
    pen.shadow_blur = 16.0 * scale
    for at, pane in tune {
      color = tint.of(pane.glass).lighter(3.0).css()
      pen.shadow_color = color
      fill(pen, wheel_outline(at, 0.0, patch_radius), color)
    }

    // The halo's lead lets no light through.
    pen.shadow_blur = 0
    pen.global_composite_operation = :destination_out
    for at in 0..pane_count {
      for width in [2.0, 4.0, 7.0] {
        stroke(pen, wheel_outline(at, 0.0, 2.0 * patch_radius), width, color: "#0003")
      }
    }

    glow(pen, origin, 20.0, tint.ivory, 0.6)
  })
}
