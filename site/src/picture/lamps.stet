// The headlights and the yard's floodlights, which keep the harvest going through the night.
import gpu
import graphics { RenderPass }
import shading { Quad, Vec2, gray, smoothstep, vec2 }
import ../rules/world { World }
import ../rules/yard
import ./parts { Pose }
import ./rig { Rig }
import ./shapes { middle_of }

// A lamp lights the ground all round it out to `glow`, and ahead of it out to `beam`.
data Lamp { pose: Pose, glow: F32, beam: F32 }

const floodlights: List<Lamp> = [vec2(-4.5, -1.5), vec2(0, -2), vec2(4.5, -1.5)].map(
  offset => Lamp {
    pose: Pose { at: middle_of(yard.area) + offset, forward: vec2(0, 1) },
    glow: 5,
    beam: 0.1,
  }
)

pub fn draw(edit pass: RenderPass, world: World, rigs: [Rig]) {
  var lamps = floodlights
  for id, rig in rigs {
    is_parked = world.drivers[id].job == :idle and yard.area.has(world.footprint(id).cell)
    if not is_parked {
      lamps.push(Lamp { pose: rig.section(0.3, 0.7), glow: 2.8, beam: 6 })
    }
  }

  pass.draw_quads(
    gpu.Buffer.of(lamps),
    :sum,
    lamp => Quad.square(lamp.pose.at, max(lamp.glow + 0.5, lamp.beam)),
    (pixel, lamp) => gray(lamp.brightness_at(pixel.position_2d())).opaque(),
  )
}

fn Lamp.brightness_at(self, at: Vec2) -> F32 {
  away = at - @pose.at
  aim = smoothstep(0.78, 0.97, away.normalize_or_zero().dot(@pose.forward))
  smoothstep(@glow, 0, (at - @pose.point(-0.5, 0)).length()).powi(2) * 0.7
    + smoothstep(@beam, 0, away.length()).powi(2) * aim * 2
}
