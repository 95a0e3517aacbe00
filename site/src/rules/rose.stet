// Lays a family tree out as a rose window, round the origin.
//
// The original is in the middle, and every other version starts with a slice of the circle to
// itself, followed by its descendants' slices. A lead runs round from the parent and then straight
// out to the child, so it crosses no other. The versions then jostle for room.
import math { tau }
import ./jostle { Squeeze }
import ./lineage { Lineage, Version }
import ./point { Point, origin, polar }

const original_radius = 84.0
pub const innermost = 176.0
const outermost = 432.0

const widest_roundel = 54.0

// A roundel of this radius is just over 36 pixels across, in a window of 1280 by 800.
const fair_radius = 26.0

// A crowded family's small roundels can go further out, and have to share their room more evenly.
const gentle = Squeeze { outermost, steepness: 6 }
const hard = Squeeze { outermost: 450.0, steepness: 16 }

// This allows for half of a lead's width, a roundel's dark rim, and the featured one's gilt ring.
const lead_clearance = 23.0

// A dead end with room to spare is kept to this many times the size of the smallest roundel.
const widest_contrast = 1.25

// How far out a version is, and which way.
pub data Setting { reach: F64 = 0.0, angle: F64 = 0.0 }

// `lead` runs from the parent's center to this one's. The original has none.
pub data Roundel { version: Version, setting: Setting, radius: F64, lead: List<Point> }

pub fn Setting.point(self) -> Point { polar(@reach, @angle) }
pub fn Roundel.center(self) -> Point { @setting.point() }

// Returns a roundel for each version, in the same order.
pub fn assemble(lineage: Lineage) -> List<Roundel> {
  claim result.size == lineage.versions.size
  claim every number in 0..result.size { result[number].version == lineage.versions[number] }
  claim every number in 1..result.size {
    lineage.versions[number].source is some(source)
      and joins(result[number].lead, result[source.parent].center(), result[number].center())
  }

  roundels = lay_out(lineage, gentle)
  if smallest(roundels) >= fair_radius { return roundels }
  squeezed = lay_out(lineage, hard)
  if smallest(squeezed) > smallest(roundels) { squeezed } else { roundels }
}

fn smallest(roundels: [Roundel]) -> F64 {
  roundels.map(roundel => roundel.radius).min() else panic("there is always an original")
}

fn lay_out(lineage: Lineage, squeeze: Squeeze) -> List<Roundel> {
  settings = jostle.spread(lineage, arrange(lineage), squeeze)
  leads = List.filled_by(settings.size, number => {
    source = lineage.versions[number].source else return List<Point>()
    lead_between(settings[source.parent], settings[number])
  })

  rooms = List.filled_by(settings.size, number => room_for(number, lineage, settings, leads))
  widest = widest_contrast * (rooms.min() else panic("there is always an original"))
  List.filled_by(settings.size, number => Roundel {
    version: lineage.versions[number],
    setting: settings[number],
    radius: if number == 0 { rooms[0] } else { min(rooms[number], widest) },
    lead: leads[number],
  })
}

spec fn joins(lead: [Point], from: Point, to: Point) -> Bool {
  lead.size >= 2 and identical(lead[0], from) and identical(lead[lead.size - 1], to)
}

fn arrange(lineage: Lineage) -> List<Setting> {
  var settings = List.filled(lineage.versions.size, Setting {})
  slices = lineage.children(0).flat_map(child => clockwise(lineage, child))
  for at, number in slices { settings[number].angle = tau * F64(at) / F64(slices.size) }

  // Each line of descent spaces itself evenly over what's left of the way to the rim.
  for number, version in lineage.versions {
    from = settings[version.source?.parent else continue].reach
    stride = (outermost - from) / F64(generations(lineage, number))
    settings[number].reach = max(from + stride, innermost)
  }

  settings
}

// A version and then its descendants. The longest line comes last, so that it winds steadily
// outward and the others branch off it.
fn clockwise(lineage: Lineage, number: Size) -> List<Size> {
  var family: List<Size> = [number]
  for child in lineage.children(number).sorted_by(it => generations(lineage, it)) {
    family.append(clockwise(lineage, child))
  }

  family
}

// The length of the longest line of descent that begins with this version.
fn generations(lineage: Lineage, number: Size) -> Int {
  1 + (lineage.children(number).map(child => generations(lineage, child)).max() else 0)
}

fn lead_between(parent: Setting, child: Setting) -> List<Point> {
  var lead: List<Point> = [parent.point()]
  lead.append(course(parent, child).map(setting => setting.point()))
  lead.push(child.point())
  lead
}

// Closely spaced steps round the parent's ring, through a bend, and out to the child.
fn course(parent: Setting, child: Setting) -> List<Setting> {
  (around, outward) = legs(parent, child)
  steps = ((around + outward) / 5.0).ceil().to_int_clamped(low: 1)
  List.filled_by(steps, step => {
    on_course(parent, child, (around + outward) * F64(step) / F64(steps) - around)
  })
}

fn legs(parent: Setting, child: Setting) -> (F64, F64) {
  ((child.angle - parent.angle).abs() * parent.reach, child.reach - parent.reach)
}

// Where a lead is when it's this far past the middle of its bend.
pub fn on_course(parent: Setting, child: Setting, past_corner: F64) -> Setting {
  (around, outward) = legs(parent, child)
  bend = min(min(around, outward), 90.0) * 0.9
  short_by = if around > 0.0 { eased_ramp(-past_corner, bend) / around } else { 0.0 }
  Setting {
    reach: parent.reach + eased_ramp(past_corner, bend),
    angle: child.angle - (child.angle - parent.angle) * short_by,
  }
}

// This is `max(x, 0)`, with its corner rounded off within `bend` of zero.
fn eased_ramp(x: F64, bend: F64) -> F64 {
  if x.abs() >= bend { max(x, 0.0) } else { (x + bend).powi(2) / (4.0 * bend) }
}

// How much of the way to a neighbor a roundel may reach. If they're joined, their lead has to show.
pub fn radius_share(are_joined: Bool) -> F64 {
  if are_joined { 0.32 } else { 0.37 }
}

// The largest roundel that leaves a gap to every other, and touches no lead but its own and its
// children's.
fn room_for(number: Size, lineage: Lineage, settings: [Setting], leads: [List<Point>]) -> F64 {
  if number == 0 { return original_radius }
  center = settings[number].point()
  var room = widest_roundel - max(settings[number].reach - outermost, 0.0)
  for other in 1..settings.size {
    if other == number { continue }
    is_child = lineage.versions[other].source?.parent == number
    is_parent = lineage.versions[number].source?.parent == other
    room = min(room, radius_share(is_child or is_parent) * center.distance(settings[other].point()))
    if is_child { continue }
    gap = leads[other].map(spot => spot.distance(center)).min() else continue
    room = min(room, max(gap - lead_clearance, gap / 2.0))
  }

  room
}

// The version whose roundel is at this spot, or nearly so.
pub fn version_at(roundels: [Roundel], spot: Point) -> Size? {
  gaps = roundels.map(roundel => roundel.center().distance(spot) - roundel.radius)
  least = try gaps.min()
  if least <= 16.0 { gaps.find(least) } else { none }
}
