// A whole passenger, enthroned, with their name at their feet. The origin is the middle of the
// face.
import browser
import ../rules/passenger { Passenger }
import ../rules/point { Point }
import ../viewport { Area }
import ./glazier { letter, piece, stroke, weather }
import ./head
import ./layer { Layer, Pen, placed }
import ./shapes { oval }
import ./shopping
import ./tint { Tint }

const area = Area(-84.0, -60.0, 168.0, 262.0)

// The right half of a coat, from back to front. The rules have to fit its shape.
table CoatPart | outline: Str                                 | sheen: F64     | lead: F64 {
  body         | "M0 26 L20 29 Q44 36 46 56 L42 122 H0 Z"     | 0.0            | 2.6
  skirt        | "M0 118 H30 L20 164 L0 160 Z"                | -12.0          | 2.6
  knee         | "M8 126 Q26 106 50 120 Q58 134 50 164 Q30 158 14 165 Z" | 3.0 | 2.6
  lapel        | "M18 29 L33 40 L24 50 L27 58 L0 84 V60 Z"    | 14.0           | 2.2
  sleeve       | "M38 39 Q58 46 62 98 L42 100 Q36 70 38 39 Z" | -7.0           | 2.6
  forearm      | "M62 94 Q64 116 36 124 L30 106 L44 92 Z"     | 8.0            | 2.6
}

pub fn of(passenger: Passenger, scale: F64) -> Layer {
  coat = tint.of(passenger.quirk.coat).darker(6.0)
  Layer(area, scale, pen => {
    on_both_sides(pen, () => half_of_coat(pen, coat))
    scarf(pen, tint.of(passenger.quirk.scarf))
    head.paint(pen, passenger)
    placed(pen, Point(0.0, 108.0), () => {
      if passenger.ticket % 2 == 1 { pen.scale(-1, 1) }
      shopping.paint(pen, passenger.quirk.shopping)
    })

    on_both_sides(pen, () => hand(pen, head.skin(passenger.looks)))
    piece(pen, "M-80 174 H80 l-6 11 l6 11 H-80 l6 -11 Z", tint.ivory)
    letter(pen, passenger.title(), Point(0.0, 185.0), 16.5, 140.0)
    weather(pen, area)
  })
}

// The same figure before the tune has lit it up.
pub fn in_shade(lit: Layer, scale: F64) -> Layer {
  Layer(area, scale, pen => {
    lit.draw(pen)
    pen.global_composite_operation = :source_atop
    pen.fill_style = "#0c08384d"
    pen.fill_rect(area.left, area.top, area.width, area.height)
  })
}

fn on_both_sides(pen: Pen, paint: fn()) {
  for _ in 0..2 {
    paint()
    pen.scale(-1, 1)
  }
}

fn half_of_coat(pen: Pen, coat: Tint) {
  piece(pen, "M8 158 H28 Q44 166 38 173 H8 Z", tint.oak)
  for part in CoatPart.all {
    piece(pen, part.outline, coat.lighter(part.sheen), lead: part.lead)
  }

  stroke(pen, "M22 136 q3 12 1 22 M38 134 q4 12 1 22", 1.4, color: "#140f1a80")
}

fn scarf(pen: Pen, color: Tint) {
  piece(pen, "M-8 44 H8 L11 72 L0 80 L-11 72 Z", color, lead: 2.2)
  piece(pen, "M-21 26 H21 Q22 46 0 50 Q-22 46 -21 26 Z", color.lighter(6.0), lead: 2.2)
}

fn hand(pen: Pen, skin: Tint) {
  piece(pen, oval(28.0, 116.0, 11.0, 8.5), skin, lead: 2.0)
  stroke(pen, "M18 114 h8 M19 119 h8", 1.0)
}
