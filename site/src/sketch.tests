import random
import ./rules/farm { Ground }
import ./rules/grid { whole_map }
import ./rules/helpers { shut_gates, with_one_field }
import ./rules/home_farm
import ./rules/routes { Survey }
import ./rules/yard

fn draw(edit world: World, tool: Tool, points: [Vec2]) {
  var sketch = Sketch(tool, points[0])
  for point in points[1..] { sketch.extend(point) }
  sketch.apply(edit world)
}

test "a shaky diagonal makes a clean diagonal track, right up to the pointer" {
  var world = World()
  draw(edit world, :track, [vec2(1, 1), vec2(2, 1), vec2(2, 2), vec2(3, 3), vec2(3, 4), vec2(4, 4)])
  expect world.farm.cells_of(:track) == Cell { x: 1, y: 1 }.line_to(Cell { x: 4, y: 4 })
}

test "a drag with Field that's back in its first cell shows the way that it took, as a track would" {
  (farm, start) = (World().farm, vec2(60.5, 30.5))
  var field = Sketch(:field, start), track = Sketch(:track, start)
  expect field.inks(farm).map(ink => ink.from) == [start]
  for point in [vec2(64.5, 30.5), vec2(64.5, 34.5), start] {
    field.extend(point)
    track.extend(point)
  }

  expect field.inks(farm).size == 13 and field.inks(farm) == track.inks(farm)
}

test "a tap beside a hedge makes a gate, and one that's far from any is refused" {
  var world = with_one_field()
  draw(edit world, :gate, [vec2(60.5, 15.5)])
  expect world.farm.ground_at(Cell { x: 60, y: 16 }) == :gate
  expect draw(edit world, :gate, [vec2(60.5, 13.5)]) fails Refusal.no_hedge
}

// Whether a machine could get in, after the field's gate has been shut and the Gate tool is tapped.
fn is_opened_by_tap(cell: Cell) -> Bool {
  var world = with_one_field()
  shut_gates(edit world, 0)
  draw(edit world, :gate, [center_of(cell)])
  Survey(world.farm, yard.pit).ticks_from(world.plots[0].field.way_in()) is not none
}

test "a tap on the corner of a hedge makes a gate that leads into the field" {
  expect is_opened_by_tap(Cell { x: 50, y: 16 })
}

test "a second tap on a corner shuts the gate that the first one made" {
  var world = with_one_field()
  before = copy world.farm
  for _ in 0..2 { draw(edit world, :gate, [vec2(73.5, 25.5)]) }
  expect world.farm == before
}

test "a tap anywhere on or beside a hedge makes a gate that leads into the field" {
  set_time_limit(120s)
  around = Area { left: 49, top: 15, right: 74, bottom: 26 }
  crop = Area { left: 52, top: 18, right: 71, bottom: 23 }
  expect is_opened_by_tap(each(around.cells().filter(cell => not crop.has(cell))))
}

test "a field is cleared by a tap, and not by a drag that strays into it" {
  var world = with_one_field()
  draw(edit world, :clear, [vec2(60, 10), vec2(60, 20)])
  expect world.plots.size == 1
  draw(edit world, :clear, [vec2(60, 20)])
  expect world.plots.is_empty()
}

// The cells that a line through some points comes within `margin` of, found in tiny steps. If the
// margin is negative, the line has to get that far inside them.
fn cells_near(points: [Vec2], margin: F32) -> Set<Cell> {
  var cells = Set<Cell>()
  for k in 1..points.size {
    for step in 0..=1_000 {
      at = points[k - 1].mix(points[k], F32(step) / 1_000)
      for cell in Area.between(cell_under(at - margin), cell_under(at + margin)).cells() {
        offset = at - center_of(cell)
        if max(offset.x.abs(), offset.y.abs()) <= 0.5 + margin { cells.add(cell) }
      }
    }
  }

  cells
}

table cleared(ground: Ground) -> Ground {
  :track or :wood => :meadow
  :gate           => :hedge
  else            => ground
}

test "any drag with Clear marks and clears just the cells that it went through, and no field" (
  seed: u32,
  ends_where_it_began: Bool,
) {
  set_time_limit(240s)
  var rng = random.new(seed), world = home_farm.new()
  for cell in world.farm.cells_of(:meadow) { world.farm.set_ground(cell, :wood) }
  before = copy world

  // It may be a small scribble, and it may go beyond the map.
  start = vec2(F32(rng.float()) * 82 - 3, F32(rng.float()) * 50 - 3)
  reach = F32(2 + rng.below(12))
  var points: List<Vec2> = [start, start + vec2(1, 0)]
  for _ in 0..rng.below(8) {
    points.push(start + (vec2(F32(rng.float()), F32(rng.float())) - 0.5) * reach)
  }

  if ends_where_it_began { points.push(start) }
  var sketch = Sketch(:clear, start)
  for point in points[1..] { sketch.extend(point) }
  marked = sketch.inks(world.farm).map(ink => cell_under(ink.from))
  sketch.apply(edit world)

  expect world.plots == before.plots and world.farm.crop == before.farm.crop
  (entered, brushed) = (cells_near(points, -0.02), cells_near(points, 0.02))
  for cell in whole_map.cells() {
    was = before.farm.ground_at(cell)
    expect if marked.has(cell) { brushed.has(cell) } else { not entered.has(cell) }
    expect world.farm.ground_at(cell) == if marked.has(cell) { cleared(was) } else { was }
  }
}

test "a drag with Clear from corner to corner leaves the cells on either side" {
  var world = home_farm.new()
  trees = world.farm.cells_of(:wood)
  draw(edit world, :clear, [vec2(52.5, 25.5), vec2(54.5, 23.5)])
  expect trees.filter(cell => world.farm.ground_at(cell) != :wood)
    == Cell { x: 54, y: 23 }.line_to(Cell { x: 52, y: 25 })
}
