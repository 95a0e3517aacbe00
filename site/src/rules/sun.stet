// The sun runs on an arch: up behind the bus, over its roof, and down in front of it.
import math { pi }
import ./plan { Plan }
import ./point { Point, polar }

pub const arch_steps = 10_000

// The slider and the arrow keys move the sun a notch at a time.
pub const notch_count = 100
pub const steps_per_notch = arch_steps / notch_count

const inset = 58.0
const corner_radius = 176.0
const glide_ms = 220

// The arch turns its first corner between these bearings, on either plan of bus.
const corner_start = 2250
const corner_end = 3000

pub type Bearing = Int where 0 <= it <= arch_steps

// The sun glides toward its goal, so that its patches slide and never jump.
pub data Sun { bearing: Bearing, goal: Bearing }

pub fn Sun.new(bearing: Bearing) -> Sun { Sun { bearing, goal: bearing } }

pub fn Sun.swing_by(edit self, steps: Int) { @goal = (@goal + steps).clamp(0, arch_steps) }

pub fn Sun.glide(edit self, ms: Int) {
  gap = @goal - @bearing
  stride = (gap.abs() * min(ms, glide_ms)).ceil_div(glide_ms)
  @bearing += if gap < 0 { -stride } else { stride }
}

pub fn place(plan: Plan, bearing: Bearing) -> Point {
  if bearing > arch_steps / 2 {
    mirrored = place_on_left(plan, arch_steps - bearing)
    return Point(plan.size().x - mirrored.x, mirrored.y)
  }

  place_on_left(plan, bearing)
}

fn place_on_left(plan: Plan, bearing: Bearing) -> Point {
  pivot = Point(inset + corner_radius, inset + corner_radius)
  if bearing < corner_start {
    foot = Point(inset, plan.bus_floor())
    return foot.toward(Point(inset, pivot.y), share(bearing, 0, corner_start))
  }

  if bearing > corner_end {
    crown = Point(plan.size().x / 2.0, inset)
    return Point(pivot.x, inset).toward(crown, share(bearing, corner_end, arch_steps / 2))
  }

  pivot.plus(polar(corner_radius, (share(bearing, corner_start, corner_end) - 1.0) * pi / 2.0))
}

fn share(bearing: Bearing, from: Bearing, to: Bearing) -> F64 {
  F64(bearing - from) / F64(to - from)
}

pub fn bearing_nearest(plan: Plan, spot: Point) -> Bearing {
  var best: Bearing = 0, least = F64.infinity()
  for bearing in 0..=arch_steps by 10 {
    distance = place(plan, bearing).distance(spot)
    if distance < least {
      best = bearing
      least = distance
    }
  }

  best
}
