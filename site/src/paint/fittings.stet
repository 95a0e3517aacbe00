// The parts of the bus that answer to the ride: its bell, and the blind that names the street.
import browser
import ../narration
import ../rules/plan { Plan }
import ../rules/point { Point, origin }
import ../rules/ride { Ride }
import ../rules/route
import ../viewport { Area }
import ./coachwork
import ./glazier { fill, glow, letter, piece, stroke }
import ./layer { Layer, Pen, placed }
import ./motion { progress }
import ./shapes { box, circle }
import ./tint { gilt }

const swing_ms = 1800

fn bell_pivot(plan: Plan) -> Point { coachwork.vestibule(plan, 0).plus(Point(0.0, -26.0)) }

pub fn is_on_bell(plan: Plan, spot: Point) -> Bool {
  offset = spot.minus(bell_pivot(plan))
  offset.x.abs() <= 48.0 and -20.0 <= offset.y <= 196.0
}

pub fn bell(scale: F64) -> Layer {
  Layer(Area(-44.0, -12.0, 88.0, 104.0), scale, pen => {
    piece(pen, circle(Point(0.0, 76.0), 9.0), gilt.darker(18.0))
    piece(pen, circle(origin, 8.0), gilt.darker(12.0))
    piece(pen, "M0 6 C30 6 18 44 34 62 H-34 C-18 44 -30 6 0 6 Z", gilt)
    piece(pen, "M0 6 C-12 10 -8 44 -14 62 H4 Q6 30 0 6 Z", gilt.lighter(20.0), lead: 1.8)
    piece(pen, "M-33 60 H33 L39 72 H-39 Z", gilt.darker(6.0))
  })
}

pub fn paint_bell(pen: Pen, plan: Plan, bronze: Layer, rung_ms_ago: Int) {
  vigor = 1.0 - progress(rung_ms_ago, swing_ms)
  swing = vigor * (F64(rung_ms_ago) / 75.0).sin()
  placed(pen, bell_pivot(plan), () => {
    grip = 116.0 + 12.0 * swing
    stroke(pen, "M0 -34 V{grip + 66.0}", 4.0, color: tint.ivory.darker(20.0).css())
    piece(pen, "M0 {grip} q18 26 0 52 q-18 -26 0 -52 Z", tint.of(:ruby))
    pen.rotate(0.5 * swing)
    bronze.draw(pen)
    if vigor > 0.0 { glow(pen, Point(0.0, 40.0), 110.0, gilt, 0.7 * vigor) }
  })
}

// The blind fills with gold as the terminus comes nearer.
pub fn paint_blind(pen: Pen, plan: Plan, ride: Ride) {
  [rear, front] = coachwork.axles(plan)
  width = min(front.x - rear.x - 140.0, 520.0)
  outline = box(-width / 2.0, -17.0, width, 34.0)
  driven = box(-width / 2.0, -17.0, width * progress(ride.road_ms, route.length_ms), 34.0)
  placed(pen, Point((rear.x + front.x) / 2.0, plan.bus_floor() - 10.0), () => {
    fill(pen, outline, tint.ivory.css())
    fill(pen, driven, gilt.css())
    stroke(pen, outline, 5.0)
    letter(pen, narration.whereabouts(ride), origin, 23.0, width - 20.0)
  })
}
