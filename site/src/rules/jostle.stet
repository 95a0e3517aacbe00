// Shares out the rose's room, by letting crowded versions push each other and the leads away.
//
// In one round, nothing moves more than a quarter of the way to whatever is near it. So a child
// stays further out than its parent, and no roundel jumps a lead. It stays clockwise of its parent
// too, since a lead that doubled back would merge with the one before it.
import math { tau }
import ./lineage { Lineage }
import ./point { Point, origin }
import ./rose { Setting, innermost, radius_share }

const rounds = 400
const longest_step = 8.0
const momentum = 0.9

// A version's room is the radius that it could have. It pushes with a force of 1 when it has this
// much, far harder when it has less, and not at all when it has plenty.
const fair_room = 40.0
const ample_room = 65.0

// How much room it feels for each unit from a stranger's lead, for each beyond its parent's ring,
// and for each past its parent's spoke.
const lead_share = 0.52
const outward_share = 4.0
const clockwise_share = 3.0

// Versions also lean away from each other's petals, as if on springs that are this far out.
const petal_stiffness = 0.0006
const petal_reach = 300.0

// In a step or a push, x is clockwise and y is outward.
data Jostler { setting: Setting, parent: Size, step: Point = origin, strain: Strain = Strain {} }
data Strain { push: Point = origin, stiffness: F64 = 0.00002, leeway: F64 = longest_step }

// A push grows as this power of the lack of room. From 20 up, it can't stop a version's momentum.
pub data Squeeze { outermost: F64, steepness: Int where it < 20 }

data Crowd { squeeze: Squeeze, members: List<Jostler> }

pub fn spread(lineage: Lineage, settings: [Setting], squeeze: Squeeze) -> List<Setting> {
  var crowd = Crowd {
    squeeze,
    members: List.filled_by(settings.size, number => Jostler {
      setting: settings[number],
      parent: lineage.versions[number].source?.parent else number,
    }),
  }

  for round in 0..rounds {
    // The petals matter little at first, which lets one branch slide past another.
    for number in 1..settings.size { crowd.feel(number, (F64(round) / F64(rounds)).powi(2)) }
    for number in 1..settings.size { crowd.members[number].give_way(squeeze.outermost) }
  }

  List.filled_by(settings.size, number => crowd.members[number].setting)
}

fn Crowd.feel(edit self, number: Size, petal_weight: F64) {
  (here, parent) = (@members[number].setting, @members[number].parent)
  corner = Setting { ..here, reach: @members[parent].setting.reach }
  @repel(number, parent, corner, outward_share)
  if parent != 0 { @repel(parent, number, corner, clockwise_share) }
  for other in 1..@members.size {
    (there, others_parent) = (@members[other].setting, @members[other].parent)
    if other < number {
      @repel(number, other, there, radius_share(other == parent))
      @part_petals(number, other, petal_stiffness * petal_weight)
    }

    if other == number or others_parent == number { continue }

    // The other's lead runs round its parent's ring, through a bend, and out along its own spoke.
    start = @members[others_parent].setting
    @repel(number, others_parent, nearest_on_ring(start, there.angle, here), lead_share)
    @repel(number, other, rose.on_course(start, there, 0.0), lead_share)
    on_spoke = Setting { ..there, reach: here.reach.clamp(start.reach, there.reach) }
    @repel(number, other, on_spoke, lead_share)
  }
}

// Pushes a version and a spot apart. The spot moves when `owner` does.
fn Crowd.repel(edit self, number: Size, owner: Size, spot: Setting, share: F64) {
  here = @members[number].setting
  gap = Point(
    turn(spot.angle, here.angle) * (here.reach * spot.reach).sqrt(),
    here.reach - spot.reach,
  )
  distance = gap.length()
  if distance * share >= ample_room { return }
  force = (fair_room / (distance * share)).powi(@squeeze.steepness)
  @strain_pair(number, owner, Strain {
    push: gap.times(force / distance),
    stiffness: F64(@squeeze.steepness) * force / distance,
    leeway: distance / 4.0,
  })
}

fn Crowd.part_petals(edit self, number: Size, other: Size, stiffness: F64) {
  apart = turn(@members[other].setting.angle, @members[number].setting.angle)
  overlap = (tau / F64(@members.size - 1) - apart.abs()) * petal_reach
  if overlap <= 0.0 { return }
  push = Point(if apart < 0.0 { -overlap } else { overlap }, 0.0).times(stiffness)
  @strain_pair(number, other, Strain { push, stiffness: 2.0 * stiffness })
}

fn Crowd.strain_pair(edit self, number: Size, other: Size, strain: Strain) {
  @members[number].strain.add(strain, 1.0)
  @members[other].strain.add(strain, -1.0)
}

fn Strain.add(edit self, more: Strain, direction: F64) {
  @push = @push.plus(more.push.times(direction))
  @stiffness += more.stiffness
  @leeway = min(@leeway, more.leeway)
}

// Steps toward where its pushes would balance.
fn Jostler.give_way(edit self, outermost: F64) {
  @step = @step.times(momentum).plus(@strain.push.times(1.0 / @strain.stiffness))
  if @step.length() > @strain.leeway { @step = @step.times(@strain.leeway / @step.length()) }
  @setting = Setting {
    reach: (@setting.reach + @step.y).clamp(innermost, outermost),
    angle: @setting.angle + @step.x / @setting.reach,
  }

  @strain = Strain {}
}

fn nearest_on_ring(start: Setting, end_angle: F64, to: Setting) -> Setting {
  middle = (start.angle + end_angle) / 2.0
  half = (end_angle - middle).abs()
  Setting { ..start, angle: middle + turn(middle, to.angle).clamp(-half, half) }
}

// The shorter way round from one angle to another.
fn turn(from: F64, to: F64) -> F64 { to - from - tau * ((to - from) / tau + 0.5).floor() }
