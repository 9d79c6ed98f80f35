// Gulls, which wheel behind the seed drills, and over the pond when no ground is being turned.
import math { tau }
import shading { clamp, direction, random, sin, srgb }
import ../rules/home_farm
import ../rules/world { World }
import ./parts { Part, Pose, bar }
import ./rig { Rig }
import ./shapes { center_of, scatter }

const feathers = srgb(0xffffff)
const wingtips = srgb(0xb8bec6)
const flying_speed: F32 = 0.055
const flying_height: F32 = 0.7

pub type Gull { pub readonly pose: Pose, number: Int }

pub fn flock() -> List<Gull> {
  List.filled_by(18, number => Gull {
    pose: Pose {
      at: center_of(home_farm.pond) + scatter(number) * 2,
      forward: direction(F32(number)),
    },
    number,
  })
}

// A gull can only turn so fast, so it keeps overshooting its goal and circling back.
pub fn fly(edit gulls: List<Gull>, world: World, rigs: [Rig]) {
  drills = world.ids_of(:drill).filter(id => world.drivers[id].job is :working(_, _))
  for edit gull in gulls {
    food = if drills.is_empty() {
      center_of(home_farm.pond)
    } else {
      rigs[drills[gull.number % drills.size]].point_behind(1.9)
    }

    toward = (food + scatter(gull.number) - gull.pose.at).normalize_or_zero()
    agility = 0.025 + random(gull.number) * 0.03
    turn = clamp(gull.pose.forward.cross(toward) * 0.1, -agility, agility)
    gull.pose.forward = gull.pose.forward.rotate(direction(turn)).normalize_or_zero()
    gull.pose.at += gull.pose.forward * (flying_speed - agility * 0.3)
  }
}

pub fn Gull.parts(self, now: Int) -> List<Part> {
  beat = sin(F32((now + @number * 7) % 32) / 32 * tau)
  var parts: List<Part> = [
    bar(@pose.point(-0.08, 0), @pose.point(0.07, 0), 0.05, feathers, flying_height),
  ]
  for side in [F32(-1), 1] {
    wrist = @pose.point(0.04, side * (0.1 + beat * 0.015))
    tip = @pose.point(-0.03 + beat * 0.02, side * (0.19 + beat * 0.05))
    parts.push(bar(wrist, tip, 0.03, wingtips, flying_height))
    parts.push(bar(@pose.at, wrist, 0.05, feathers, flying_height))
  }

  parts
}
