// The combines, the carts and the seed drills, each built from its nose backward.
import shading { Rgb, Vec2, cos, mix, sin, sqrt, srgb, vec2 }
import ../rules/machine { Machine }
import ../rules/routes { cell_length }
import ./parts { Part, Pose, bar, disk, grain_color }
import ./rig { Rig }

const combine_red = srgb(0xd2302a)
const cart_blue = srgb(0x2272d8)
const drill_green = srgb(0x23a068)
const rubber = srgb(0x2a2826)
const iron = srgb(0x4a4a4c)
const window = srgb(0x284654)
const cab_roof = srgb(0xf6f4ee)

pub fn add(edit parts: List<Part>, machine: Machine, rig: Rig) {
  match machine.kind {
    :combine => add_combine(edit parts, rig, fullness(machine))
    :cart => add_cart(edit parts, rig, fullness(machine))
    :drill => add_drill(edit parts, rig)
  }
}

pub fn fullness(machine: Machine) -> F32 { F32(machine.grain) / F32(machine.kind.capacity) }

// A combine steers by its back wheels, so its tail swings out in a turn.
pub fn combine_pose(rig: Rig) -> Pose { rig.section(0, 0.6) }

fn auger_pivot(rig: Rig) -> Vec2 { combine_pose(rig).point(-0.84, 0) }

pub fn spout(rig: Rig) -> Vec2 {
  reach = mix(0.68, 0.94, sin(rig.auger).abs())
  combine_pose(rig).point(-0.84 - cos(rig.auger) * reach, sin(rig.auger) * reach)
}

fn add_combine(edit parts: List<Part>, rig: Rig, fill: F32) {
  body = combine_pose(rig)
  add_axle(edit parts, body, rig, vec2(-0.5, 0.25), vec2(0.36, 0.15))
  add_axle(edit parts, body, rig, vec2(-1.17, 0.23), vec2(0.24, 0.11))
  parts.push(body.part(vec2(-0.28, 0), vec2(0.24, 0.2), iron, top: 0.15))
  add_header(edit parts, body, rig)
  parts.extend([
    body.part(vec2(-1.42, 0), vec2(0.14, 0.34), iron, top: 0.15),
    body.part(vec2(-0.92, 0), vec2(0.98, 0.46), combine_red, top: 0.36, rounding: 0.08),
    body.part(vec2(-1.2, 0), vec2(0.22, 0.3), iron, finish: :ribbed),
  ])
  add_cab(edit parts, body, -0.39, 0.3)
  add_hopper(edit parts, body, -0.76, vec2(0.46, 0.48), combine_red, fill)
  parts.extend([
    bar(auger_pivot(rig), spout(rig), 0.07, cab_roof, 0.42),
    disk(spout(rig), 0.05, rubber),
  ])
}

// The reel turns faster than the wheels. The header folds up for the road.
fn add_header(edit parts: List<Part>, body: Pose, rig: Rig) {
  width = mix(0.58, 1.02, rig.spread)
  parts.extend([
    body.part(vec2(-0.12, 0), vec2(0.22, width), combine_red, top: 0.12),
    body.part(
      vec2(-0.06, 0),
      vec2(0.17, width - 0.08),
      iron,
      finish: :ribbed,
      phase: rolled(rig) / 3,
    ),
  ])
  for side in [F32(-0.5), 0.5] {
    edge = (width - 0.04) * side
    parts.push(bar(body.point(-0.18, edge), body.point(0.07, edge), 0.045, combine_red, 0.1))
  }
}

pub fn trailer_pose(rig: Rig) -> Pose { rig.section(0.82, 1.62) }

fn add_cart(edit parts: List<Part>, rig: Rig, fill: F32) {
  trailer = trailer_pose(rig)
  add_tractor(edit parts, rig, cart_blue, trailer)
  add_axle(edit parts, trailer, rig, vec2(-0.5, 0.22), vec2(0.42, 0.11))
  add_hopper(edit parts, trailer, -0.42, vec2(0.86, 0.48), cart_blue, fill)
}

pub fn seeder_pose(rig: Rig) -> Pose { rig.section(0.76, 1.15) }

fn add_drill(edit parts: List<Part>, rig: Rig) {
  (seeder, width) = (seeder_pose(rig), mix(0.5, 1, rig.spread))
  add_tractor(edit parts, rig, drill_green, seeder)
  parts.extend([
    seeder.part(
      vec2(-0.3, 0),
      vec2(0.24, width),
      iron,
      top: 0.08,
      finish: :ribbed,
      phase: rolled(rig) / 6,
    ),
    seeder.part(vec2(-0.18, 0), vec2(0.07, width), drill_green, top: 0.12),
    seeder.part(vec2(-0.12, 0), vec2(0.26, 0.38), cab_roof, top: 0.26, rounding: 0.07),
  ])
}

fn add_tractor(edit parts: List<Part>, rig: Rig, paint: Rgb, towed: Pose) {
  tractor = rig.section(0, 0.55)
  parts.push(bar(tractor.point(-0.58, 0), towed.point(-0.05, 0), 0.05, iron, 0.08))
  add_axle(edit parts, tractor, rig, vec2(-0.13, 0.16), vec2(0.19, 0.09))
  add_axle(edit parts, tractor, rig, vec2(-0.5, 0.19), vec2(0.3, 0.12))
  parts.extend([
    tractor.part(vec2(-0.22, 0), vec2(0.44, 0.21), paint, top: 0.2, rounding: 0.07),
    tractor.part(vec2(-0.51, 0), vec2(0.2, 0.38), paint, top: 0.2),
  ])
  add_cab(edit parts, tractor, -0.46, 0.26)
}

// How far the wheels have turned. It starts again now and then, since an F32 has few digits.
fn rolled(rig: Rig) -> F32 { F32(rig.odometer % (60 * cell_length)) / cell_length }

fn add_axle(edit parts: List<Part>, pose: Pose, rig: Rig, right_wheel: Vec2, size: Vec2) {
  for wheel in [right_wheel, right_wheel * vec2(1, -1)] {
    parts.push(pose.part(wheel, size, rubber, top: 0.14, finish: :ribbed, phase: rolled(rig) / 4))
  }
}

fn add_cab(edit parts: List<Part>, pose: Pose, ahead: F32, width: F32) {
  parts.extend([
    pose.part(
      vec2(ahead + 0.02, 0),
      vec2(0.29, width),
      window,
      top: 0.34,
      finish: :glass,
      rounding: 0.06,
    ),
    pose.part(vec2(ahead - 0.01, 0), vec2(0.2, width - 0.05), cab_roof, rounding: 0.05),
  ])
}

// An open box, with a heap of grain that spreads to its corners as it fills.
fn add_hopper(edit parts: List<Part>, pose: Pose, ahead: F32, size: Vec2, paint: Rgb, fill: F32) {
  (middle, inside) = (vec2(ahead, 0), size - 0.12)
  parts.extend([
    pose.part(middle, size, paint, top: 0.34, rounding: 0.05),
    pose.part(middle, inside, paint.mix(iron, 0.55), finish: :hollow, phase: 0.12),
  ])
  if fill > 0 {
    parts.push(
      pose.part(
        middle,
        inside * sqrt(fill),
        grain_color,
        finish: :heap,
        rounding: mix(0.24, 0.05, fill),
      )
    )
  }
}
