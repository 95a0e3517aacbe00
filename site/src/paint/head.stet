// A passenger's head. The origin is the middle of the face.
import ../rules/passenger { Looks, Passenger }
import ./glazier { fill, piece, stroke }
import ./layer { Pen }
import ./shapes { oval }
import ./tint { Tint, ivory }

pub const face_outline = "M-30 -6 C-30 -44 30 -44 30 -6 C31 20 16 35 0 35 C-16 35 -31 20 -30 -6 Z"

const ink = "#24100c"

const skins = [
  Tint(26.0, 75.0, 82.0),
  Tint(30.0, 62.0, 72.0),
  Tint(29.0, 55.0, 61.0),
  Tint(25.0, 50.0, 50.0),
  Tint(22.0, 45.0, 41.0),
]

const hairs = [
  Tint(250.0, 14.0, 26.0),
  Tint(22.0, 55.0, 30.0),
  Tint(20.0, 82.0, 46.0),
  Tint(44.0, 72.0, 62.0),
  Tint(230.0, 14.0, 80.0),
]

pub type Expression = bored(glance: F64) | blinking | startled | singing(openness: F64)

pub fn skin(looks: Looks) -> Tint { skins[looks.skin] }

// Paints all but the eyes and the mouth, which change from frame to frame.
pub fn paint(pen: Pen, passenger: Passenger) {
  looks = passenger.looks
  cloth = tint.of(passenger.quirk.coat)
  behind_face(pen, looks, cloth)
  piece(pen, face_outline, skin(looks))
  for x in [-17.0, 17.0] { fill(pen, oval(x, 12.0, 6.5, 5.0), "#e0403038") }
  if looks.has_beard {
    piece(pen, "M-30 2 Q-22 18 0 14 Q22 18 30 2 Q32 38 0 48 Q-32 38 -30 2 Z", hairs[looks.hair])
    fill(pen, oval(0.0, 23.0, 10.0, 7.0), skin(looks).css())
  }

  stroke(pen, "M2 -4 L5 10 Q1 14 -4 11", 1.6, color: ink)
  over_face(pen, looks, cloth)
  if looks.has_glasses {
    lenses = "{oval(-13.0, -1.0, 10.0, 9.5)} {oval(13.0, -1.0, 10.0, 9.5)}"
    fill(pen, lenses, "#d8f4ff55")
    stroke(pen, "{lenses} M-3 -2 h6 M-23 -2 h-7 M23 -2 h7", 1.8)
  }
}

fn behind_face(pen: Pen, looks: Looks, cloth: Tint) {
  hair = hairs[looks.hair]
  for x in [-30.0, 30.0] { piece(pen, oval(x, 2.0, 6.0, 8.0), skin(looks), lead: 2.0) }
  match looks.headwear {
    :bun => piece(pen, oval(0.0, -39.0, 13.0, 10.0), hair)
    :long_hair =>
      piece(pen, "M-36 -8 C-36 -50 36 -50 36 -8 Q34 20 42 46 Q0 58 -42 46 Q-34 20 -36 -8 Z", hair)
    :headscarf =>
      piece(pen, "M0 -43 C48 -40 46 34 0 48 C-46 34 -48 -40 0 -43 Z", cloth.lighter(20.0))
    else => {}
  }
}

fn over_face(pen: Pen, looks: Looks, cloth: Tint) {
  hair = hairs[looks.hair]
  match looks.headwear {
    :bun | :long_hair => for side in [-1, 1] {
      piece(pen, "M0 -38 Q{side * 36} -38 {side * 32} 0 Q{side * 24} -20 0 -25 Z", hair)
    }
    :curls => for (x, y) in [
      (-30.0, -12.0), (30.0, -12.0), (-23.0, -26.0), (23.0, -26.0), (-8.0, -32.0), (8.0, -32.0),
    ] {
      piece(pen, oval(x, y, 10.5, 10.5), hair, lead: 2.0)
      stroke(pen, "M{x - 4.0} {y} a4 4 0 1 1 4 4", 1.0)
    }
    :bowler => {
      piece(pen, "M-26 -22 C-28 -56 28 -56 26 -22 Z", tint.slate.lighter(6.0))
      piece(pen, "M-38 -26 Q0 -22 38 -26 Q36 -16 0 -17 Q-36 -16 -38 -26 Z", tint.slate)
    }
    :headscarf => piece(
      pen,
      "M-32 -2 C-36 -50 36 -50 32 -2 Q22 -20 0 -24 Q-22 -20 -32 -2 Z",
      cloth.lighter(8.0),
    )
    :bobble_hat => {
      piece(pen, oval(0.0, -46.0, 7.0, 7.0), ivory, lead: 2.0)
      piece(pen, "M-29 -22 C-26 -50 26 -50 29 -22 Z", cloth)
      piece(pen, "M-32 -24 Q0 -32 32 -24 v10 Q0 -22 -32 -14 Z", ivory, lead: 2.0)
    }
    :bald => for side in [-1, 1] {
      piece(
        pen,
        "M{side * 23} -26 Q{side * 42} -22 {side * 31} -2 Q{side * 24} -12 {side * 23} -26 Z",
        hair,
        lead: 2.0,
      )
    }
    :flat_cap => {
      piece(pen, "M-32 -16 C-46 -46 40 -50 33 -18 Z", Tint(80.0, 22.0, 42.0))
      piece(pen, "M-30 -17 Q4 -32 41 -17 Q6 -14 -30 -17 Z", Tint(80.0, 22.0, 32.0))
    }
    :turban => {
      piece(pen, "M32 -6 C46 -44 0 -54 -16 -36 Q0 -18 32 -6 Z", cloth.lighter(8.0))
      piece(pen, "M-32 -6 C-46 -44 0 -54 16 -40 Q0 -18 -32 -6 Z", cloth.lighter(20.0))
      stroke(pen, "M-33 -19 Q-12 -26 3 -43", 1.3)
    }
  }
}

pub fn express(pen: Pen, expression: Expression) {
  match expression {
    :bored(glance) => {
      eyes = "M-20 -2 h14 q-7 10 -14 0 Z M6 -2 h14 q-7 10 -14 0 Z"
      fill(pen, eyes, "#fff8ea")
      for x in [-13.0, 13.0] { fill(pen, oval(x + 3.0 * glance, 0.0, 2.7, 2.7), ink) }
      stroke(
        pen,
        "{eyes} M-21 -8 q8 -4 16 -1 M21 -8 q-8 -4 -16 -1 M-7 23 q7 -3 14 0",
        1.6,
        color: ink,
      )
    }
    :blinking => stroke(
      pen,
      "M-20 0 h14 M6 0 h14 M-21 -8 q8 -4 16 -1 M21 -8 q-8 -4 -16 -1 M-7 23 q7 -3 14 0",
      1.6,
      color: ink,
    )
    :startled => {
      eyes = "{oval(-13.0, -1.0, 6.5, 6.0)} {oval(13.0, -1.0, 6.5, 6.0)}"
      fill(pen, eyes, "#fff8ea")
      for x in [-13.0, 13.0] { fill(pen, oval(x, -1.0, 2.6, 2.6), ink) }
      stroke(pen, "{eyes} M-20 -11 q7 -7 14 -2 M20 -11 q-7 -7 -14 -2 M-4 23 h8", 1.6, color: ink)
    }
    :singing(openness) => {
      stroke(
        pen,
        "M-20 -1 q7 7 14 0 M6 -1 q7 7 14 0 M-21 -8 q9 -1 15 -6 M21 -8 q-9 -1 -15 -6",
        1.9,
        color: ink,
      )
      fill(pen, oval(0.0, 23.0, 4.5, 2.5 + 3.5 * openness), "#5c0f1c")
    }
  }
}
