// The sky, and the street that slides past behind the bus.
import browser
import random
import ../rules/plan { Plan }
import ../rules/point { Point }
import ../viewport { Area, Viewport }
import ./glazier { mosaic, piece, weather }
import ./layer { Layer, Pen, placed }
import ./shapes { box, polygon }
import ./sunlight
import ./tint { Tint }

const house_width = 96.0
const house_count = 14
const street_length = house_width * F64(house_count)
const skyline_height = 560.0

pub fn sky(plan: Plan, viewport: Viewport) -> Layer {
  area = viewport.area
  Layer(area, viewport.scale, pen => {
    mosaic(pen, area, 62.0, spot => {
      depth = (spot.y / plan.ground()).clamp(0.0, 1.0)
      Tint(224.0 - 50.0 * depth, 82.0, 29.0 + 22.0 * depth)
    })

    road = Area { ..area, top: plan.ground() - 12.0, height: area.bottom() - plan.ground() + 12.0 }
    glazier.inside(pen, box(road.left, road.top, road.width, road.height), () => {
      mosaic(pen, road, 50.0, _ => tint.slate.darker(10.0))
    })

    sunlight.arch(pen, plan)
    weather(pen, area)
  })
}

// A length of houses and cobbles whose two ends match.
pub fn street(plan: Plan, scale: F64) -> Layer {
  area = Area(0.0, plan.bus_floor() - skyline_height, street_length, skyline_height + 96.0)
  Layer(area, scale, pen => {
    for number in 0..house_count {
      placed(
        pen,
        Point(house_width * (F64(number) + 0.5), plan.bus_floor()),
        () => house(pen, number),
      )
    }

    cobbles(pen, plan.bus_floor())
    weather(pen, area)
  })
}

pub fn slide(pen: Pen, houses: Layer, visible: Area, distance: F64) {
  var left = visible.left - distance.floor_mod(street_length)
  while left < visible.right() {
    placed(pen, Point(left, 0.0), () => houses.draw(pen))
    left += street_length
  }
}

fn house(pen: Pen, number: Int) {
  var rng = random.stream(3, number)
  floors = 2 + (number * 3) % 5
  eaves = -62.0 * F64(floors)
  wall = Tint([270.0, 165.0, 28.0, 310.0, 140.0][rng.below(5)], 42.0, 27.0)
  match number % 3 {
    0 => piece(
      pen,
      polygon([Point(-46.0, eaves), Point(0.0, eaves - 60.0), Point(46.0, eaves)]),
      tint.of(:amber).darker(12.0),
      lead: 4.0,
    )
    1 => piece(pen, "M-42 {eaves} c-14 -56 34 -56 42 -98 c8 42 56 42 42 98 Z", tint.gilt, lead: 4.0)
    else => piece(pen, "M-36 {eaves} l36 -170 l36 170 Z", tint.of(:emerald).darker(8.0), lead: 4.0)
  }

  for floor in 1..=floors {
    top = -62.0 * F64(floor)
    piece(pen, box(-47.0, top, 94.0, 62.0), wall.lighter(rng.float() * 10.0), lead: 3.5)
    for left in [-32, 8] {
      color = if rng.chance(0.6) { tint.gilt.lighter(14.0) } else { tint.slate }
      piece(pen, "M{left} {top + 51.0} v-24 q0 -11 12 -17 q12 6 12 17 v24 Z", color)
    }
  }
}

fn cobbles(pen: Pen, top: F64) {
  count = 2 * house_count
  for row in 0..4 {
    for column in 0..=count {
      var rng = random.stream(row, column % count)
      left = (F64(column) - F64(row % 2) / 2.0) * house_width / 2.0
      color = Tint(235.0 + 50.0 * rng.float(), 30.0, 20.0 + 14.0 * rng.float())
      piece(pen, box(left, top + 24.0 * F64(row), house_width / 2.0, 24.0), color, lead: 3.0)
    }
  }
}
