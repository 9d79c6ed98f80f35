// How a machine looks as it moves. The rules only know which cells it's in, and this turns those
// into a smooth path, which the rest of the machine follows its nose along.
import math { pi }
import shading { Vec2, clamp, sign }
import ../rules/machine { Footprint, MachineId }
import ../rules/traffic { crossing_length, turn_in_cell }
import ../rules/world { World }
import ./parts { Pose }
import ./shapes { between, center_of, curve, unit }

const crumb_spacing: F32 = 0.05
const crumb_count = 40

// How far a machine keeps to the right, to pass one that's coming the other way.
const passing_sway: F32 = 0.24

// `crumbs` are where the nose has been, with the latest first. `auger` is an angle from straight
// back, which is positive toward the right. `spread` goes to 1 as a header or a drill unfolds for
// work.
pub type Rig {
  pub readonly nose: Vec2,
  crumbs: List<Vec2>,
  sway: F32 = 0,
  pub readonly auger: F32 = 0,
  pub readonly spread: F32 = 0,
  pub readonly odometer: Int = 0,
}

pub fn Rig.new(world: World, id: MachineId) -> Rig {
  start = nose_pose(world, id)
  Rig {
    nose: start.at,
    crumbs: List.filled_by(crumb_count, k => start.point(F32(-k) * crumb_spacing, 0)),
  }
}

pub fn Rig.tick(edit self, world: World, id: MachineId) {
  driver = world.drivers[id]
  @spread = approach(@spread, if driver.job is :working(_, _) { 1 } else { 0 }, 0.03)
  @auger = approach(@auger, auger_side(world, id) * pi / 2, 0.03)
  if driver.speed == 0 { return }

  @odometer += driver.speed
  @sway = approach(
    @sway,
    if is_passing(world, id) { passing_sway } else { 0 },
    F32(driver.speed) * 0.0002,
  )
  @nose = nose_pose(world, id).point(0, @sway)
  while (@nose - @crumbs[0]).length() >= crumb_spacing {
    @crumbs.insert(0, @crumbs[0] + (@nose - @crumbs[0]).normalize_or_zero() * crumb_spacing)
    @crumbs.truncate(crumb_count)
  }
}

fn approach(value: F32, goal: F32, most: F32) -> F32 { value + clamp(goal - value, -most, most) }

// The pose of something rigid whose two ends are on the path, at these distances behind the nose.
pub fn Rig.section(self, front: F32, back: F32) -> Pose {
  at = @point_behind(front)
  Pose { at, forward: (at - @point_behind(back)).normalize_or_zero() }
}

pub fn Rig.point_behind(self, distance: F32) -> Vec2 {
  gap = (@nose - @crumbs[0]).length()
  if distance < gap { return @nose.mix(@crumbs[0], distance / gap) }
  crumbs_back = (distance - gap) / crumb_spacing
  k = crumbs_back.to_int_clamped(0, crumb_count - 2)
  @crumbs[k].mix(@crumbs[k + 1], crumbs_back - F32(k))
}

fn nose_pose(world: World, id: MachineId) -> Pose {
  footprint = world.footprint(id)
  t = 1 - F32(world.drivers[id].remaining) / F32(crossing_length(footprint))
  at = crossing_point(footprint, t)
  Pose { at, forward: (at - crossing_point(footprint, t - 0.02)).normalize_or_zero() }
}

// The nose curves from one edge of its cell to another. For a sharp turn it swings wide, in a loop.
fn crossing_point(footprint: Footprint, t: F32) -> Vec2 {
  (entry, exit) = (between(footprint.last, footprint.cell), between(footprint.cell, footprint.next))
  center = center_of(footprint.cell)
  if turn_in_cell(footprint) <= 2 { return curve(entry, center, exit, t) }

  (inward, outward) = ((center - entry).normalize_or_zero(), unit(footprint.heading()))
  wide: F32 = if inward.cross(outward) > 0.1 { -0.8 } else { 0.8 }
  first = center + inward * 0.5 + inward.perpendicular() * wide
  second = center - outward * 0.5 + outward.perpendicular() * wide
  curve(entry, first, second, t).mix(curve(first, second, exit, t), t)
}

fn is_passing(world: World, id: MachineId) -> Bool {
  if not world.drivers[id].is_traveling() { return false }
  mine = world.footprint(id)
  for other, machine in world.farm.machines {
    theirs = machine.footprint
    is_near = (theirs.cell.x - mine.cell.x).abs() + (theirs.cell.y - mine.cell.y).abs() <= 4
    if is_near
        and world.drivers[other].is_traveling()
        and mine.heading().turn_to(theirs.heading()) > 2 {
      return true
    }
  }

  false
}

// The auger swings out over the cut side just before a meeting. This is 1 for the right, -1 for the
// left, and 0 while it's stowed.
fn auger_side(world: World, id: MachineId) -> F32 {
  :working(course, step) = world.drivers[id].job else return 0
  field = course.field
  is_due = world.drivers.any(
    driver => driver.job.meeting() is some(meeting)
      and meeting.combine == id
      and step >= meeting.step - 2
  )
  if is_due {
    sign(unit(field.heading_of(field.pass_at(step))).cross(unit(field.across.reversed())))
  } else {
    0
  }
}
