// Dust, chaff and streaming grain.
import gpu
import graphics { RenderPass }
import shading { Quad, Rgb, Rgba, Vec2, mix, noise, random, smoothstep, srgb, vec2 }
import ../rules/machine { MachineId, fleet_size }
import ../rules/rendezvous
import ../rules/routes { cell_length }
import ../rules/world { World }
import ./buildings
import ./machines { combine_pose, spout }
import ./parts { grain_color }
import ./rig { Rig }
import ./shapes { coverage, scatter }
import ./sky { Sky }

const pale_dust = srgb(0xf6e8c8)
const brown_dust = srgb(0xc4a47c)
const chaff_color = srgb(0xfff0b8)
const breeze: Vec2 = vec2(1.1, -0.5)
const conveyor_speed: F32 = 0.05

// A mote moves by `travel` over its `life`, which is in ticks. A puff also swells and fades.
pub data Mote {
  at: Vec2,
  travel: Vec2,
  born: Int,
  life: Int,
  radius: F32,
  color: Rgb,
  is_puff: Bool = false,
}

pub fn Mote.is_over(self, now: Int) -> Bool { now >= @born + @life }

// Adds whatever a machine throws up in one tick.
pub fn emit(edit motes: List<Mote>, world: World, rigs: [Rig], id: MachineId) {
  (driver, now) = (world.drivers[id], world.now)
  seed = (now * fleet_size + id) * 8
  is_cutting = world.farm.machines[id].kind == :combine
    and driver.job != :leaving_crop
    and world.farm.crop_at(world.footprint(id).cell) > 0
  if is_cutting and driver.speed > 0 {
    motes.push(chaff(rigs[id], now, seed))
    if now % 5 == 0 {
      motes.push(puff(combine_pose(rigs[id]).point(-1.55, 0), 1.1, pale_dust, now, seed))
    }
  } else if driver.speed >= 50
      and now % 3 == 0
      and world.farm.ground_at(world.footprint(id).tail) != :yard {
    color = if driver.job is :working(_, _) { brown_dust } else { pale_dust }
    motes.push(puff(rigs[id].point_behind(1.6), 0.7, color, now, seed))
  }

  if driver.job is :alongside(meeting) and rendezvous.is_pouring(world, id) {
    for k in 0..3 {
      motes.push(poured_grain(world, rigs[meeting.combine], meeting.combine, seed + k))
    }
  }

  if driver.job == :tipping { add_conveyed_grain(edit motes, world, seed) }
}

fn puff(at: Vec2, radius: F32, color: Rgb, now: Int, seed: Int) -> Mote {
  life = (radius * 170).to_int_clamped()
  Mote {
    at,
    travel: (breeze + scatter(seed) * 0.5) * radius,
    born: now,
    life,
    radius,
    color,
    is_puff: true,
  }
}

fn chaff(rig: Rig, now: Int, seed: Int) -> Mote {
  (body, throw) = (combine_pose(rig), scatter(seed))
  at = body.point(-1.48, throw.y * 0.12)
  travel = body.point(-1.8 + throw.x * 0.2, throw.y * 0.5) - at
  Mote { at, travel, born: now, life: 28, radius: 0.016, color: chaff_color }
}

fn kernel_color(seed: Int) -> Rgb { (grain_color * 0.8).mix(chaff_color, random(seed) * 0.4) }

// It fans out from the spout, and keeps the combine's own speed as it falls.
fn poured_grain(world: World, rig: Rig, combine: MachineId, seed: Int) -> Mote {
  life = 10
  carried =
    combine_pose(rig).forward * (F32(world.drivers[combine].speed * life) / cell_length - 0.08)
  Mote {
    at: spout(rig),
    travel: carried + scatter(seed) * 0.12,
    born: world.now,
    life,
    radius: 0.028,
    color: kernel_color(seed),
  }
}

// There's a mote for each leg of the conveyor, which is born as the one before it ends.
fn add_conveyed_grain(edit motes: List<Mote>, world: World, seed: Int) {
  var way = buildings.conveyor_in_use(world.farm), born = world.now
  way.push(way[way.size - 1] + scatter(seed + 1) * 0.45)
  for k in 1..way.size {
    travel = way[k] - way[k - 1]
    life = 1 + (travel.length() / conveyor_speed).to_int_clamped()
    motes.push(Mote {
      at: way[k - 1] + scatter(seed) * 0.03,
      travel,
      born,
      life,
      radius: 0.055,
      color: kernel_color(seed),
    })

    born += life
  }
}

// A mote as it is at one moment.
data Blob { at: Vec2, radius: F32, color: Rgba, is_puff: Bool }

fn Mote.blob(self, now: Int) -> Blob? {
  if now < @born or @is_over(now) { return none }
  age = F32(now - @born) / F32(@life)
  at = @at + @travel * age
  if not @is_puff {
    return Blob { at, radius: @radius, color: @color.opaque(), is_puff: false }
  }

  opacity = smoothstep(0, 0.06, age) * (1 - age).powi(2) * 0.34
  Blob {
    at,
    radius: @radius * mix(0.2, 1, age.sqrt()),
    color: @color.with_alpha(opacity),
    is_puff: true,
  }
}

pub fn draw(edit pass: RenderPass, motes: [Mote], now: Int, sky: Sky) {
  blobs = gpu.Buffer.of(motes.filter_map(mote => mote.blob(now)))
  pass.draw_quads(
    blobs,
    :alpha,
    blob => Quad.square(blob.at, blob.radius + sky.pixel_size),
    (pixel, blob) => blob.color_at(pixel.position_2d(), sky),
  )
}

fn Blob.color_at(self, at: Vec2, sky: Sky) -> Rgba {
  distance = (at - @at).length()
  density = if @is_puff {
    smoothstep(@radius, 0, distance) * (0.4 + noise(at * 2.6 - breeze * sky.time))
  } else {
    coverage(distance - @radius, sky.pixel_size)
  }

  @color.rgb().with_alpha(@color.a * density)
}
