// The hedges, the copses, and the woods that surround the farm.
import gpu
import graphics { RenderPass }
import shading { Quad, Rgb, Rgba, Vec2, noise, random, rgba, smoothstep, srgb, vec2 }
import ../rules/farm { Farm }
import ../rules/grid { Cell, Heading, columns, rows }
import ./shapes {
  between, box_distance, center_of, coverage, detail, line_distance, map_size, mottle, scatter,
}
import ./sky { Sky }

const dark_leaf = srgb(0x2c5530)
const light_leaf = srgb(0x62843a)

// Trees are planted for this many cells beyond the map.
pub const wood_depth = 16

pub data Tree { at: Vec2, radius: F32, color: Rgb }

fn Tree.new(at: Vec2, radius: F32, seed: Int) -> Tree {
  Tree {
    at: at + scatter(seed) * (radius * 0.28),
    radius: radius * (0.8 + random(seed + 7) * 0.4),
    color: dark_leaf.mix(light_leaf, random(seed + 13).powi(2)),
  }
}

// The trees are in order of size, so that the tall ones are drawn over the bushes.
pub fn plant(farm: Farm) -> gpu.Buffer<Tree> {
  hedges = farm.cells_of(:hedge).flat_map(cell => bushes(farm, cell))
  copses = farm.cells_of(:wood).map(cell => Tree(center_of(cell), 0.8, cell.index()))
  gpu.Buffer.of((hedges + copses + woods(farm)).sorted_by(tree => tree.radius))
}

// Now and then a bush has grown into a tree, but not where it would hide a gate.
fn bushes(farm: Farm, cell: Cell) -> List<Tree> {
  seed = cell.index() * 3
  is_by_gate =
    Heading.all.any(heading => cell.neighbor(heading).map(near => farm.ground_at(near)) == :gate)
  var found: List<Tree> = [
    Tree(center_of(cell), if random(seed) < 0.07 and not is_by_gate { 0.72 } else { 0.42 }, seed),
  ]
  for k, heading in [Heading.east, :south] {
    if cell.neighbor(heading) is some(next) and farm.ground_at(next) == :hedge {
      found.push(Tree(between(cell, next), 0.38, seed + k + 1))
    }
  }

  found
}

// They leave a gap wherever a track runs off the map.
fn woods(farm: Farm) -> List<Tree> {
  var found = List<Tree>()
  for y in -wood_depth..rows + wood_depth {
    for x in -wood_depth..columns + wood_depth {
      (at, seed) = (vec2(F32(x), F32(y)) + 0.5, y * 1_000 + x)
      depth = box_distance(at - map_size / 2, map_size / 2, 0)
      nearest = Cell { x: x.clamp(0, columns - 1), y: y.clamp(0, rows - 1) }
      is_clearing = depth < 0.4 + noise(at * 0.2) * 2 or farm.ground_at(nearest) == :track
      if not is_clearing and (x + y) % 2 == 0 {
        found.push(Tree(at + scatter(seed + 1) * 0.3, 0.75 + random(seed) * 0.55, seed))
      }
    }
  }

  found
}

// The treetops where the woods go on beyond the last of those that are planted.
pub fn canopy(at: Vec2, sky: Sky) -> Rgb {
  on_crowns = at.rotate(vec2(0.6, 0.35))
  height = mottle(on_crowns)
  relief = mottle(on_crowns + sky.shadow.normalize_or_zero().rotate(vec2(0.2, 0.12))) - height
  dark_leaf.mix(light_leaf, noise(at * 0.5).powi(2)) * (0.3 + height * 0.9 + relief * 1.8)
}

pub fn draw_shadows(edit pass: RenderPass, trees: gpu.Buffer<Tree>, sky: Sky) {
  pass.draw_quads(
    trees,
    :max,
    tree => Quad.stroke(tree.at, tree.shadow_end(sky), tree.radius * 1.1),
    (pixel, tree) => {
      at = pixel.position_2d()
      from_middle = line_distance(at, tree.at, tree.shadow_end(sky)) / tree.radius
      rgba(smoothstep(1.1, 0.85, from_middle + noise(at * 4) * 0.25), 0, 0, 0)
    },
  )
}

fn Tree.shadow_end(self, sky: Sky) -> Vec2 { @at + sky.shadow * @radius }

pub fn draw(edit pass: RenderPass, trees: gpu.Buffer<Tree>, sky: Sky) {
  pass.draw_quads(
    trees,
    :alpha,
    tree => Quad.square(tree.at, tree.radius * 1.2),
    (pixel, tree) => tree.color_at(pixel.position_2d(), sky),
  )
}

// A crown is a lumpy dome. Each lump is bright on its sunny side, and so is the whole.
fn Tree.color_at(self, at: Vec2, sky: Sky) -> Rgba? {
  offset = (at - @at) / @radius
  on_crown = offset.rotate(vec2(2.2, 1.5)) * (0.7 + @radius * 0.6) + @at * 5
  lump = noise(on_crown)
  leaves = (noise(on_crown * 3.7) - 0.5) * detail(0.09, sky.pixel_size)
  outside = (offset.length() - 0.84 - lump * 0.24 - leaves * 0.1) * @radius
  if outside > sky.pixel_size { return none }

  relief = noise(on_crown + sky.shadow.normalize_or_zero().rotate(vec2(0.33, 0.22))) - lump
  light = sky.on_slope(offset * 0.6) * (1 + relief * 0.9 + leaves * 0.45)
    * (1.1 - offset.length_squared() * 0.3)
  (@color * light).with_alpha(coverage(outside, sky.pixel_size))
}
