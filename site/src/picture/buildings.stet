// The barn, the silos with their pit and conveyor, and the gates.
import shading { Vec2, saturate, sqrt, srgb, vec2 }
import ../rules/farm { Farm, total_grain }
import ../rules/grid { Cell }
import ../rules/yard
import ./parts { Part, Pose, bar, disk, grain_color }
import ./shapes { center_of }

const steel = srgb(0xd5dadd)
const dull_steel = srgb(0x808a92)
const belt = srgb(0x3c4044)
const barn_red = srgb(0xa84a38)
const whitewash = srgb(0xf4f0e4)

const silo_count = 4
const silo_radius: F32 = 1.24
const silo_capacity = total_grain / silo_count

// Everything here is placed from the northwest corner of the buildings.
const corner = Pose { at: vec2(F32(yard.buildings.left), F32(yard.buildings.top)) }
const pit = center_of(yard.past_pit) - vec2(1.7, 0)
const conveyor_y = corner.at.y + 2.74

fn silo_center(silo: Int) -> Vec2 { corner.point(4.6 + F32(silo) * 2.68, 1.2) }

// The way that grain goes from the pit to a silo.
fn conveyor_to(silo: Int) -> List<Vec2> {
  foot = pit - vec2(0, 0.36)
  [foot, vec2(foot.x, conveyor_y), vec2(silo_center(silo).x, conveyor_y), silo_center(silo)]
}

pub fn conveyor_in_use(farm: Farm) -> List<Vec2> {
  conveyor_to(min(farm.silos / silo_capacity, silo_count - 1))
}

// The silos are open at the top, and fill one after another.
pub fn add_yard(edit parts: List<Part>, farm: Farm) {
  parts.push(Pose { at: pit }.part(Vec2.zero(), vec2(2, 0.8), belt, finish: :ribbed))
  parts.push(corner.part(vec2(1.5, 1.4), vec2(3, 2.6), barn_red, top: 0.7, finish: :roof))
  for silo in 0..silo_count {
    (at, fill) = (silo_center(silo), saturate(F32(farm.silos) / F32(silo_capacity) - F32(silo)))
    parts.push(disk(at, silo_radius, steel, top: 0.9))
    parts.push(disk(at, silo_radius - 0.12, dull_steel, finish: :hollow, phase: 0.6))
    if fill > 0 {
      parts.push(disk(at, (silo_radius - 0.14) * sqrt(fill), grain_color, finish: :heap))
    }
  }

  for (width, color) in [(F32(0.26), steel), (F32(0.16), belt)] {
    for silo in 0..silo_count {
      way = conveyor_to(silo)
      for k in 1..way.size { parts.push(bar(way[k - 1], way[k], width, color, 0.2)) }
    }
  }
}

// A gate is a pair of leaves, which stand open beside their posts.
pub fn gate_parts(farm: Farm, gate: Cell) -> List<Part> {
  hedge_runs_east = gate.neighbor(:east).map(cell => farm.ground_at(cell)) is some(:hedge | :gate)
  pose = Pose {
    at: center_of(gate),
    forward: if hedge_runs_east { vec2(0, 1) } else { vec2(1, 0) },
  }

  [F32(-1), 1].flat_map(side => [
    bar(pose.point(0, side * 0.47), pose.point(0.55, side * 0.56), 0.07, whitewash, 0.15),
    disk(pose.point(0, side * 0.47), 0.085, whitewash, top: 0.22),
  ])
}
