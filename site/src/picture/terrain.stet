// The meadows, the tracks, the yard and the pond.
import gpu
import graphics { RenderPass, Sampler, Texture }
import shading {
  Camera2d, Quad, Rgb, Vec2, exp, floor, fract, noise, rgba, sin, smoothstep, srgb, transparent,
  vec2,
}
import ../rules/farm { Farm }
import ../rules/grid { Cell, Heading }
import ../rules/yard
import ./shapes {
  between, box_distance, center_of, coverage, curve, detail, line_distance, map_size, middle_of,
  mottle, size_of, unit,
}
import ./sky { Sky }
import ./trees { canopy, wood_depth }

const lush_grass = srgb(0x557b3c)
const dry_grass = srgb(0x869b50)
const daisy = srgb(0xf4f0d0)
const dirt = srgb(0xa68a64)
const dust = srgb(0xcdb791)
const concrete = srgb(0xaaa496)
const mud = srgb(0x62623a)
const shallows = srgb(0x5f9a8c)
const deep_water = srgb(0x27627e)

const yard_middle = middle_of(yard.area)
const yard_size = size_of(yard.area)

const texels_per_cell = 12

data Stroke { from: Vec2, to: Vec2 }

// A map for the ground's shader. Red is 1 on the middle of a track and falls to 0 a cell away, and
// green is the depth of the water.
pub fn chart(farm: Farm) -> Texture {
  graphics.create_texture_by_drawing(
    grid.columns * texels_per_cell,
    grid.rows * texels_per_cell,
    transparent,
    (edit pass) => {
      pass.camera = Camera2d { top_left: Vec2.zero(), size: map_size }
      chart_tracks(edit pass, farm)
      chart_water(edit pass, farm)
    },
    sampler: Sampler { repeats: false, mipmaps: false },
  )
}

fn chart_tracks(edit pass: RenderPass, farm: Farm) {
  cells = farm.cells_of(:track) + farm.cells_of(:gate)
  strokes = gpu.Buffer.of(cells.flat_map(cell => track_strokes(farm, cell)))
  pass.draw_quads(
    strokes,
    :max,
    stroke => Quad.square(stroke.from, 1.8),
    (pixel, stroke) => {
      nearness = 1 - line_distance(pixel.position_2d(), stroke.from, stroke.to)
      rgba(nearness, 0, 0, 0)
    },
  )
}

// Each cell of water adds a soft blob, and together they make a smooth shore.
fn chart_water(edit pass: RenderPass, farm: Farm) {
  pools = gpu.Buffer.of(farm.cells_of(:water).map(center_of))
  pass.draw_quads(
    pools,
    :sum,
    pool => Quad.square(pool, 3),
    (pixel, pool) => {
      depth = exp(-(pixel.position_2d() - pool).length_squared() * 0.7) * 0.22
      rgba(0, depth, 0, 0)
    },
  )
}

// A curve joins each two ways out of a cell, which rounds off bends and junctions alike.
fn track_strokes(farm: Farm, cell: Cell) -> List<Stroke> {
  center = center_of(cell)
  exits = Heading.all.filter_map(heading => track_exit(farm, cell, heading))
  if exits.size < 2 {
    return [Stroke { from: center, to: exits.first() else center }]
  }

  var strokes = List<Stroke>()
  for k, start in exits {
    for end in exits[..k] {
      for piece in 0..4 {
        t = F32(piece) / 4
        strokes.push(Stroke {
          from: curve(start, center, end, t),
          to: curve(start, center, end, t + 0.25),
        })
      }
    }
  }

  strokes
}

// Where the track leaves a cell in one direction. It doesn't cut a corner that it also goes round.
fn track_exit(farm: Farm, cell: Cell, heading: Heading) -> Vec2? {
  to = cell.neighbor(heading) else return exit_from_map(farm, cell, heading)
  goes_on = if heading.is_diagonal() {
    is_track(farm, to)
      and not is_track(farm, Cell { x: cell.x, y: to.y })
      and not is_track(farm, Cell { x: to.x, y: cell.y })
  } else {
    is_track(farm, to) or farm.ground_at(to) is :yard | :soil
  }

  if goes_on { between(cell, to) } else { none }
}

// A track that runs straight at the edge of the map carries on out of sight.
fn exit_from_map(farm: Farm, cell: Cell, heading: Heading) -> Vec2? {
  if heading.is_diagonal() or not is_track(farm, try cell.neighbor(heading.reversed())) {
    return none
  }

  center_of(cell) + unit(heading) / 2
}

fn is_track(farm: Farm, cell: Cell) -> Bool { farm.ground_at(cell) is :track | :gate }

pub fn draw(edit pass: RenderPass, map: Texture, sky: Sky) {
  pass.fill(pixel => {
    at = pixel.position_2d()
    charted = map.sample(at / map_size)
    grit = (noise(at.rotate(vec2(17, 9))) - 0.5) * detail(0.1, sky.pixel_size)
      + noise(at.rotate(vec2(3, 5)))
      - 0.5
    land = with_yard(with_track(grass(at, grit, sky), at, 1 - charted.r, grit), at, grit, sky)
    if charted.g > 0.1 { with_pond(land, at, charted.g, sky) } else { with_woods(land, at, sky) }
  })
}

fn grass(at: Vec2, grit: F32, sky: Sky) -> Rgb {
  dryness = mottle(at * 0.17)
  flowers = daisies(at) * smoothstep(0.55, 0.75, dryness) * detail(0.08, sky.pixel_size)
  (lush_grass.mix(dry_grass, smoothstep(0.2, 0.85, dryness)) * (1 + grit * 0.24)).mix(
    daisy,
    flowers * 0.7,
  )
}

fn daisies(at: Vec2) -> F32 {
  spread = at.rotate(vec2(3.2, 2.4))
  square = spread.map(floor)
  stalk = vec2(noise(square), noise(square + 90)) * 0.7 + 0.15
  smoothstep(0.13, 0.05, (spread - square - stalk).length()) * smoothstep(0.5, 0.7, noise(at * 1.3))
}

// A track has two pale ruts, with a ragged strip of grass between them.
fn with_track(under: Rgb, at: Vec2, from_middle: F32, grit: F32) -> Rgb {
  ragged = from_middle + grit * 0.07
  rut = smoothstep(0.14, 0.02, (ragged - 0.2).abs())
  weeds = smoothstep(0.1, 0.02, ragged) * smoothstep(0.3, 0.7, noise(at * 0.8))
  under.mix(
    dirt.mix(dust, rut) * (1 + grit * 0.14),
    smoothstep(0.5, 0.38, ragged) * (1 - weeds * 0.7),
  )
}

fn with_yard(under: Rgb, at: Vec2, grit: F32, sky: Sky) -> Rgb {
  outside = box_distance(at - yard_middle, yard_size / 2, 0.7) + grit * 0.08
  if outside > 0.4 { return under }

  slabs = at / 2
  joint = coverage(0.49 - (slabs.map(fract) - 0.5).max_abs_component(), sky.pixel_size)
  wear = 0.9 + noise(slabs.map(floor) * 7) * 0.14 + grit * 0.07 - joint * 0.16
  paving = (concrete * wear).mix(
    dirt,
    smoothstep(0.45, 0.9, mottle(at * 0.5) + smoothstep(-1.2, 0, outside) * 0.3) * 0.7,
  )
  under.mix(paving, smoothstep(0.2, 0.05, outside))
}

// To show the whole map, a long or a tall window has to look far beyond it.
fn with_woods(under: Rgb, at: Vec2, sky: Sky) -> Rgb {
  share =
    smoothstep(wood_depth - 10, wood_depth - 2, box_distance(at - map_size / 2, map_size / 2, 0))
  if share > 0 { under.mix(canopy(at, sky), share) } else { under }
}

fn with_pond(under: Rgb, at: Vec2, charted_depth: F32, sky: Sky) -> Rgb {
  depth = charted_depth - 0.5 + (noise(at * 1.1) - 0.5) * 0.16
  ripple = sin(at.dot(vec2(9, 14)) + noise(at * 1.6 + sky.time * 0.2) * 9 - sky.time * 1.5)
    * noise(at * 1.2 - sky.time * 0.15)
  water = shallows.mix(deep_water, smoothstep(0, 0.35, depth)) + smoothstep(0.2, 1, ripple) * 0.08
  under.mix(mud, smoothstep(-0.16, -0.03, depth)).mix(water, smoothstep(0, 0.03, depth))
}
