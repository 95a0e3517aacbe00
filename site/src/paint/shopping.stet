// What each passenger holds, as a saint holds an emblem. The origin is the middle of the lap.
import browser
import ../rules/tune { Shopping }
import ./glazier { fill, piece, stroke }
import ./layer { Pen }
import ./shapes { box, oval }
import ./tint { Tint, gilt, ivory, leaf, oak }

const brushwork = "#2a1408b0"

pub fn paint(pen: Pen, shopping: Shopping) {
  match shopping {
    :leek => leek(pen)
    :bread => bread(pen)
    :cod => cod(pen)
    :cheese => cheese(pen)
    :fern => fern(pen)
    :cake => cake(pen)
    :lamp => lamp(pen)
    :duck => duck(pen)
    :milk => milk(pen)
    :pear => pear(pen)
    :cat => cat(pen)
  }
}

fn paper_bag(pen: Pen) {
  piece(pen, "M-24 -14 l8 4 l8 -4 l8 4 l8 -4 l8 4 l8 -4 L21 24 H-21 Z", oak.lighter(26.0))
  stroke(pen, "M-9 0 q9 18 18 0", 2.0, color: brushwork)
}

fn leek(pen: Pen) {
  piece(pen, "M14 -34 Q14 -62 24 -78 L29 -56 L46 -80 L40 -54 L60 -62 Q44 -40 27 -28 Z", leaf)
  piece(pen, "M-2 0 L14 -36 L28 -29 L13 4 Z", Tint(80.0, 60.0, 84.0))
  stroke(pen, "M20 -34 L29 -56 M24 -32 L40 -54", 1.5)
  paper_bag(pen)
}

fn bread(pen: Pen) {
  piece(pen, "M-20 0 L-17 -44 Q-8 -60 0 -42 L0 0 Z", Tint(30.0, 75.0, 52.0))
  piece(pen, "M-4 0 L28 -68 Q44 -82 45 -60 L18 4 Z", Tint(36.0, 85.0, 62.0))
  stroke(
    pen,
    "M29 -56 l10 -4 M22 -41 l11 -4 M15 -26 l11 -4 M-12 -36 l7 -4 M-12 -24 l7 -4",
    2.2,
    color: brushwork,
  )
  paper_bag(pen)
}

fn cod(pen: Pen) {
  scales = Tint(195.0, 35.0, 70.0)
  piece(pen, "M-30 0 L-56 -14 L-50 4 L-54 22 Z M-12 -16 L0 -34 L18 -22 Z", scales.darker(20.0))
  piece(pen, "M-36 2 Q4 -40 54 -14 Q18 26 -36 2 Z", scales)
  piece(pen, "M26 -22 Q42 -21 54 -14 Q44 -2 30 4 Q20 -8 26 -22 Z", scales.lighter(14.0))
  stroke(
    pen,
    "M12 -16 q-6 5 0 9 q-6 5 0 9 M0 -13 q-6 5 0 9 q-6 5 0 9 M-12 -6 q-6 5 0 9",
    1.3,
    color: brushwork,
  )
  fill(pen, oval(38.0, -13.0, 2.8, 2.8), tint.lead)
}

fn cheese(pen: Pen) {
  piece(pen, "M-32 -12 L16 -36 Q32 -28 33 -12 Z", gilt.lighter(24.0))
  piece(pen, box(-32.0, -12.0, 65.0, 32.0), gilt.lighter(12.0))
  for (x, y, size) in [(-14.0, 0.0, 5.0), (2.0, 10.0, 4.0), (14.0, -2.0, 6.0)] {
    piece(pen, oval(x, y, size, size), gilt.darker(14.0), lead: 1.2)
  }
}

fn fern(pen: Pen) {
  for lean in [-1.15, 1.15, -0.6, 0.6, 0.0] {
    pen.save()
    pen.rotate(lean)
    piece(
      pen,
      "M0 0 Q-17 -30 0 -56 Q17 -30 0 0 Z",
      leaf.lighter(14.0 - 12.0 * lean.abs()),
      lead: 2.0,
    )
    stroke(pen, "M0 0 V-48 M-5 -40 l5 5 l5 -5 M-6 -30 l6 5 l6 -5", 1.0)
    pen.restore()
  }

  piece(pen, "M-17 0 H17 L13 25 H-13 Z", Tint(16.0, 65.0, 50.0))
  piece(pen, box(-20.0, -6.0, 40.0, 9.0), Tint(16.0, 65.0, 60.0))
}

fn cake(pen: Pen) {
  piece(pen, box(-29.0, -6.0, 58.0, 24.0), oak)
  piece(pen, box(-19.0, -27.0, 38.0, 21.0), Tint(340.0, 80.0, 78.0))
  piece(
    pen,
    "M-30 -8 H30 v6 q-6 12 -12 0 q-6 12 -12 0 q-6 12 -12 0 q-6 12 -12 0 q-6 12 -12 0 Z",
    ivory,
    lead: 1.8,
  )
  piece(pen, oval(0.0, -33.0, 7.0, 7.0), tint.of(:ruby), lead: 2.0)
  piece(pen, "M-37 17 H37 l-7 7 H-30 Z", ivory, lead: 2.0)
}

fn lamp(pen: Pen) {
  piece(pen, "M-4 -18 H4 V-8 Q26 6 10 24 H-10 Q-26 6 -4 -8 Z", Tint(170.0, 45.0, 58.0))
  piece(pen, "M-15 -50 H15 L31 -16 H-31 Z", gilt.lighter(24.0))
  stroke(pen, "M-5 -50 L-11 -16 M5 -50 L11 -16", 1.8)
}

fn duck(pen: Pen) {
  piece(pen, "M28 -40 L50 -33 L28 -27 Z", tint.of(:amber), lead: 2.0)
  piece(
    pen,
    "M-38 -16 Q-14 -6 10 -16 Q0 -48 20 -48 Q38 -44 27 -20 Q46 20 0 22 Q-34 20 -38 -16 Z",
    ivory.lighter(4.0),
  )
  piece(pen, "M-20 -3 Q0 -10 16 -2 Q6 22 -20 -3 Z", ivory.darker(10.0), lead: 1.8)
  fill(pen, oval(21.0, -37.0, 2.4, 2.4), tint.lead)
}

fn milk(pen: Pen) {
  for x in [-13.0, 13.0] {
    piece(pen, "M{x - 6.0} -38 h12 v10 l7 14 V23 h-26 V-14 l7 -14 Z", Tint(200.0, 40.0, 90.0))
    piece(pen, box(x - 8.0, -45.0, 16.0, 8.0), tint.of(:ruby), lead: 2.0)
    piece(pen, box(x - 13.0, -8.0, 26.0, 12.0), tint.of(:sapphire), lead: 1.8)
  }
}

fn pear(pen: Pen) {
  piece(pen, "M1 -42 Q14 -60 32 -50 Q18 -34 1 -42 Z", leaf, lead: 2.0)
  piece(
    pen,
    "M0 -38 C16 -38 11 -20 22 -8 C36 12 18 25 0 24 C-18 25 -36 12 -22 -8 C-11 -20 -16 -38 0 -38 Z",
    Tint(70.0, 75.0, 58.0),
  )
  stroke(pen, "M0 -35 q1 -9 -4 -15", 3.5)
}

fn cat(pen: Pen) {
  piece(
    pen,
    "M-19 -26 L-21 -52 L-7 -42 H7 L21 -52 L19 -26 Q22 -6 0 -6 Q-22 -6 -19 -26 Z",
    Tint(30.0, 14.0, 68.0),
  )
  for side in [-1.0, 1.0] {
    piece(pen, oval(side * 8.0, -29.0, 4.5, 3.5), tint.of(:gold), lead: 1.2)
    stroke(
      pen,
      "M{side * 8.0} -31 v4 M0 -22 q0 6 {side * 5.0} 4 M{side * 11.0} -21 l{side * 18.0} -3",
      1.5,
    )
  }

  paper_bag(pen)
}
