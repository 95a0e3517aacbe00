// The bus itself: its body, an arch and a throne for each seat, the doors and the wheels.
import browser
import math { tau }
import ../rules/plan { Plan, bay_width, deck_height, margin, seat_count }
import ../rules/point { Point, origin, polar }
import ../viewport { Area }
import ./glazier { inside, letter, mosaic, piece, stroke, weather }
import ./layer { Layer, Pen, placed }
import ./shapes { box, circle, quatrefoil, wedge }
import ./tint { Tint, gilt, ivory }

pub const wheel_radius = 58.0

const livery = Tint(352.0, 86.0, 32.0)

// These are measured from the middle of a passenger's face.
const arch = "M-88 176 V-10 C-88 -54 -46 -72 0 -86 C46 -72 88 -54 88 -10 V176 Z"
const narrow_arch = "M-50 176 V0 C-50 -34 -26 -52 0 -66 C26 -52 50 -34 50 0 V176 Z"

pub fn body(plan: Plan, scale: F64) -> Layer {
  area = Area(
    margin - 24.0,
    margin - 24.0,
    plan.bus_front() - margin + 56.0,
    plan.bus_floor() - margin + 40.0,
  )
  Layer(area, scale, pen => {
    shell = "M{margin} {plan.bus_floor() - 20.0} V{margin + 104.0} a104 104 0 0 1 104 -104 "
      + "H{plan.bus_front() - 112.0} a112 112 0 0 1 112 112 V{plan.bus_floor() - 20.0} q0 20 -20 20 "
      + "H{margin + 20.0} q-20 0 -20 -20 Z"
    inside(pen, shell, () => {
      mosaic(pen, area, 40.0, _ => livery)
      for deck in 0..plan.decks { frieze(pen, plan, vestibule(plan, deck).y + 177.0) }
    })

    stroke(pen, shell, 8.0)
    for seat in 0..seat_count { placed(pen, plan.face(seat), () => bay(pen, seat)) }
    for deck in 0..plan.decks {
      placed(pen, vestibule(plan, deck), () => front_bay(pen, plan, deck))
    }

    banner(pen, plan)
    lamps(pen, plan)
    weather(pen, area)
  })
}

// The narrow bay at the front of a deck. The top one holds the bell.
pub fn vestibule(plan: Plan, deck: Int) -> Point {
  Point(plan.bus_front() - 72.0, plan.face(0).y + F64(deck) * deck_height)
}

fn frieze(pen: Pen, plan: Plan, top: F64) {
  for number in 0..(plan.bus_front() / 25.0).to_int_clamped() {
    color = if number % 2 == 0 { gilt } else { tint.of(:emerald).darker(8.0) }
    piece(pen, box(margin - 11.5 + 25.0 * F64(number), top, 25.0, 18.0), color)
  }
}

fn bay(pen: Pen, seat: Int) {
  niche(pen, arch, if seat % 2 == 0 { 228.0 } else { 250.0 })
  piece(pen, quatrefoil(Point(bay_width / 2.0, -62.0), 17.0), ivory)
  piece(pen, circle(Point(bay_width / 2.0, -62.0), 5.5), tint.of(:sapphire), lead: 2.0)
  throne(pen)
}

// The glass behind a passenger is dark, so that halos and patches stand out against it.
fn niche(pen: Pen, outline: Str, hue: F64) {
  inside(
    pen,
    outline,
    () => mosaic(pen, Area(-90.0, -90.0, 180.0, 270.0), 36.0, _ => Tint(hue, 66.0, 18.0)),
  )
  stroke(pen, outline, 11.0)
  stroke(pen, outline, 5.0, color: gilt.css())
}

// A bus seat in moquette, with gilded poles for its posts.
fn throne(pen: Pen) {
  moquette = Tint(195.0, 50.0, 13.0)
  piece(pen, "M-68 124 V52 Q-68 36 -50 36 H50 Q68 36 68 52 V124 Z", moquette)
  piece(pen, box(-68.0, 134.0, 136.0, 38.0), tint.oak.darker(20.0))
  for x in [-71.0, 71.0] {
    for top in [48.0, 88.0, 132.0] {
      piece(pen, box(x - 5.0, top, 10.0, 40.0), gilt.darker(8.0), lead: 2.2)
    }

    piece(pen, "M{x} 50 q-15 -8 0 -26 q15 18 0 26 Z", gilt, lead: 2.2)
  }

  piece(pen, "M-70 116 H70 a9 10 0 0 1 0 20 H-70 a9 10 0 0 1 0 -20 Z", livery)
}

fn front_bay(pen: Pen, plan: Plan, deck: Int) {
  niche(pen, narrow_arch, 240.0)
  if deck == plan.decks - 1 { doors(pen) } else if deck > 0 { holy_mattress(pen) }
}

fn holy_mattress(pen: Pen) {
  piece(pen, circle(Point(0.0, 0.0), 32.0), gilt)
  letter(pen, "Zzz", Point(0.0, -10.0), 24.0, 44.0)
  piece(
    pen,
    "M-24 8 H24 q10 0 10 10 V156 q0 10 -10 10 H-24 q-10 0 -10 -10 V18 q0 -10 10 -10 Z",
    ivory,
  )
  for x in [-15.0, 15.0] {
    stroke(pen, "M{x} 14 V160", 8.0, color: tint.of(:sapphire).css(opacity: 0.6))
    for row in 0..5 {
      piece(pen, circle(Point(x, 31.0 + 28.0 * F64(row)), 4.0), gilt, lead: 1.6)
    }
  }
}

fn doors(pen: Pen) {
  piece(pen, quatrefoil(Point(0.0, -22.0), 25.0), ivory)
  letter(pen, "8", Point(0.0, -22.0), 32.0, 40.0)
  for row in 0..3 {
    for column in 0..2 {
      (left, top) = (42.0 * F64(column - 1), 8.0 + 54.0 * F64(row))
      piece(
        pen,
        box(left, top, 42.0, 54.0),
        Tint(186.0, 55.0, 46.0 + 9.0 * F64((row + column) % 2)),
        lead: 3.5,
      )
      piece(
        pen,
        "M{left + 21.0} {top} l21 27 l-21 27 l-21 -27 Z",
        Tint(170.0, 55.0, 74.0),
        lead: 2.0,
      )
    }
  }
}

fn banner(pen: Pen, plan: Plan) {
  placed(pen, Point(plan.size().x / 2.0, margin + 26.0), () => {
    for side in [-1, 1] {
      piece(
        pen,
        "M{side * 240} -10 H{side * 296} l{side * -16} 16 l{side * 16} 16 H{side * 240} Z",
        gilt,
      )
    }

    piece(pen, box(-254.0, -21.0, 508.0, 39.0), ivory, lead: 4.0)
    letter(pen, "THE · JINGLE · TAKES · THE · BUS", Point(0.0, -1.0), 28.0, 480.0)
  })
}

fn lamps(pen: Pen, plan: Plan) {
  piece(
    pen,
    "M{plan.bus_front()} {plan.bus_floor() - 116.0} a25 27 0 0 1 0 54 Z",
    gilt.lighter(22.0),
    lead: 4.0,
  )
  piece(pen, "M{margin} {plan.bus_floor() - 104.0} a16 18 0 0 0 0 36 Z", tint.of(:amber), lead: 4.0)
}

pub fn axles(plan: Plan) -> [Point; 2] {
  y = plan.ground() - wheel_radius + 4.0
  [
    Point(plan.face(0).x + bay_width / 2.0, y),
    Point(plan.face(seat_count - 1).x + bay_width / 2.0, y),
  ]
}

pub fn wheel(scale: F64) -> Layer {
  Layer(Area.around(wheel_radius + 4.0), scale, pen => {
    for number in 0..12 {
      piece(pen, wedge(42.0, wheel_radius, number, 12), tint.slate.darker(6.0), lead: 4.0)
    }

    piece(pen, circle(origin, 42.0), gilt, lead: 3.0)
    for number in 0..8 {
      pen.rotate(tau / 8.0)
      color = if number % 2 == 0 { tint.of(:sapphire) } else { ivory }
      piece(pen, "M0 -6 L-10 -27 Q-10 -36 0 -41 Q10 -36 10 -27 Z", color)
    }

    piece(pen, circle(origin, 11.0), tint.of(:ruby))
  })
}
