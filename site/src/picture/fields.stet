// The fields, which go from brown earth to green, to gold, and to striped stubble.
import gpu
import graphics { RenderPass }
import math { pi, tau }
import shading {
  Quad, Rgb, Rgba, Vec2, cos, floor, fract, noise, random, saturate, sin, smoothstep, srgb, vec2,
  white,
}
import ../rules/field { Field }
import ../rules/grid { cell_count, columns, rows }
import ../rules/routes { cell_length }
import ../rules/sowing { sowing_speed }
import ../rules/world { World }
import ./shapes { box_distance, detail, middle_of, mottle, unit }
import ./sky { Sky, shade }

const deep_gold = srgb(0xcf982a)
const bright_gold = srgb(0xefc24a)
const russet = srgb(0xc8862c)
const young_green = srgb(0x68a044)
const tall_green = srgb(0xa0b448)
const earth = srgb(0x7c5838)
const pale_stubble = srgb(0xdfcd9c)
const dark_stubble = srgb(0xc2aa78)
const straw = srgb(0xf0e0ac)
const headland = srgb(0xb3a672)

// A field's place. `half_size` is that of its crop, along and across its rows.
data Patch { middle: Vec2, along: Vec2, across: Vec2, half_size: Vec2, redness: F32 }

// One cell's crop, which is worked in the direction `heading`. `cut` is how far across it the
// header has been. `ripeness` goes from 0 to 1, and is less by `lag` on the side that was sown
// last.
data Tile { heading: Vec2 = Vec2.zero(), cut: F32 = 1, ripeness: F32 = 0, lag: F32 = 0 }

pub fn draw(edit pass: RenderPass, world: World, sky: Sky) {
  tiles = gpu.Buffer.of(tiles_of(world))
  pass.draw_quads(
    gpu.Buffer.of(world.plots.map(plot => Patch(plot.field))),
    :alpha,
    patch => Quad {
      center: patch.middle,
      across: patch.along * (patch.half_size.x + 1.6),
      down: patch.across * (patch.half_size.y + 1.6),
    },
    (pixel, patch) => patch.color_at(pixel.position_2d(), tiles, sky),
  )
}

fn Patch.new(field: Field) -> Patch {
  Patch {
    middle: middle_of(field.area),
    along: unit(field.along),
    across: unit(field.across),
    half_size: vec2(F32(field.length), F32(field.row_count)) / 2,
    // No two fields have the same way in, so each gets a shade of its own.
    redness: random(field.way_in().index()).powi(2),
  }
}

fn tiles_of(world: World) -> List<Tile> {
  var tiles = List.filled(cell_count, Tile {})
  for plot in world.plots { add_crop(edit tiles, world, plot.field) }
  for id in world.ids_of(:combine) {
    edit tile = tiles[world.footprint(id).cell.index()]
    if world.drivers[id].job is :working(_, _) {
      // A squad doesn't always cut a row the way that it was sown.
      tile.heading = unit(world.footprint(id).heading())
      tile.cut = max(tile.cut, 1 - F32(world.drivers[id].remaining) / cell_length)
    }
  }

  tiles
}

fn add_crop(edit tiles: List<Tile>, world: World, field: Field) {
  var last_sown_at = 0
  for row in 0..field.row_count {
    for offset in 0..field.length {
      index = field.crop_cell(row, offset).index()
      if world.farm.crop[index] == 0 { continue }
      growth = world.growth[index]
      season = F32(growth.ripe_at - growth.sown_at)
      tiles[index] = Tile {
        heading: unit(field.heading_of(row)),
        cut: 0,
        ripeness: F32(world.now - growth.sown_at) / season,
        lag: F32((growth.sown_at - last_sown_at).clamp(0, cell_length / sowing_speed)) / season,
      }

      last_sown_at = growth.sown_at
    }
  }
}

// The ripeness of the crop at a point, which is negative where there's none.
fn ripeness_at(tiles: gpu.Buffer<Tile>, at: Vec2) -> F32 {
  tile =
    tiles.items()[at.y.to_int_clamped(0, rows - 1) * columns + at.x.to_int_clamped(0, columns - 1)]
  across_tile = (at.map(fract) - 0.5).dot(tile.heading) * 0.999 + 0.5
  if across_tile < tile.cut { -1 } else { min(tile.ripeness - across_tile * tile.lag, 1) }
}

fn crop_shadow(tiles: gpu.Buffer<Tile>, at: Vec2, sky: Sky) -> F32 {
  (
    saturate(ripeness_at(tiles, at - sky.shadow * 0.08))
      + saturate(ripeness_at(tiles, at - sky.shadow * 0.16))
  ) / 2
}

fn Patch.color_at(self, at: Vec2, tiles: gpu.Buffer<Tile>, sky: Sky) -> Rgba {
  from_middle = vec2((at - @middle).dot(@along), (at - @middle).dot(@across))
  outside = box_distance(from_middle, @half_size, 0)

  // Here x runs along the rows and y counts them.
  place = from_middle + @half_size
  fringe = (vec2(noise(at * 13), noise(at * 13 + 40)) - 0.5) * 0.07 * detail(0.1, sky.pixel_size)
  ripeness = ripeness_at(tiles, at + fringe)
  color = if ripeness >= 0 {
    @crop(at, place, ripeness, sky)
  } else {
    stubble(at, place, outside + fringe.x, sky)
      * white.mix(shade, crop_shadow(tiles, at + fringe, sky))
  }

  color.with_alpha(
    smoothstep(1.5, 1.1, box_distance(from_middle, @half_size + 0.6, 0) + 0.6 + fringe.y * 3)
  )
}

// The lines that the drill left, from 0 between them to 1 on them.
fn drill_lines(place: Vec2, sky: Sky) -> F32 {
  0.5 - cos(place.y * tau * 6) * 0.5 * detail(0.12, sky.pixel_size)
}

// Two sets of short streaks that cross, like ears of wheat that lean on each other.
fn bristles(place: Vec2) -> F32 {
  stretch = vec2(9, 42)
  max(
    noise(place.rotate(vec2(0.93, 0.37)) * stretch),
    noise(place.rotate(vec2(0.8, -0.6)) * stretch),
  ) * 1.3 - 0.8
}

fn Patch.crop(self, at: Vec2, place: Vec2, ripeness: F32, sky: Sky) -> Rgb {
  // This is the same pattern as the yield's, so the deepest gold fills a tank fastest.
  fertility = smoothstep(0.1, 0.9, noise((at - 0.5) * 0.16) * 0.75 + mottle(at * 0.7) * 0.25)
  gold = bright_gold.mix(deep_gold.mix(russet, @redness), fertility)
  age = ripeness + (fertility - 0.5) * ripeness * (1 - ripeness)
  leaf =
    young_green.mix(tall_green, smoothstep(0.4, 0.7, age)).mix(gold, smoothstep(0.65, 0.98, age))

  gust =
    noise(at.rotate(vec2(0.9, 0.4)) * vec2(0.5, 0.16) - vec2(sky.time * 0.55, 0) + noise(at * 0.4))
  swayed = place + vec2(gust * 0.07, gust * 0.03)
  ears = bristles(swayed) * detail(0.07, sky.pixel_size)
    + (noise((swayed * vec2(3, 8)).rotate(vec2(0.9, 0.5))) - 0.5) * 0.35
  lines = drill_lines(place, sky)
  plants = leaf * (0.8 + ears * 0.45 + lines * 0.12 + smoothstep(0.3, 0.95, gust) * 0.34 * age)

  soil = earth * (0.72 + lines * 0.4 + ears * 0.4 + sin(place.y * pi) * 0.1)
  soil.mix(plants, smoothstep(0, 0.3, age - 0.2 + lines * 0.14))
}

// Stubble leans the way that it was cut, so the rows look pale and dark by turns.
fn stubble(at: Vec2, place: Vec2, outside: F32, sky: Sky) -> Rgb {
  stalks = (noise(place * vec2(15, 34)) - 0.5) * detail(0.07, sky.pixel_size)
    + (noise(place * vec2(1.6, 8)) - 0.5) * 0.5
  stripe = dark_stubble.mix(pale_stubble, smoothstep(-0.12, 0.12, sin(place.y * pi)))
  wander = (noise(vec2(place.x * 1.7, floor(place.y) * 9)) - 0.5) * 0.08
  windrow = smoothstep(0.15, 0.06, (fract(place.y) - 0.5 + wander).abs() + stalks * 0.12)
  margin = headland.mix(dark_stubble, mottle(at * 0.6))
  stripe.mix(straw, windrow * 0.5).mix(margin, smoothstep(-0.05, 0.08, outside))
    * (0.84 + stalks * 0.26 + drill_lines(place, sky) * 0.14 + noise(at * 0.3) * 0.1)
}
