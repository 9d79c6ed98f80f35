import ./rules/helpers { with_one_field }
import ./rules/routes { Survey }
import ./rules/yard

fn draw(edit world: World, tool: Tool, points: [Vec2]) {
  var sketch = Sketch(tool, points[0])
  for point in points { sketch.extend(point) }
  sketch.apply(edit world)
}

test "a shaky diagonal makes a clean diagonal track, right up to the pointer" {
  var world = World()
  draw(edit world, :track, [vec2(1, 1), vec2(2, 1), vec2(2, 2), vec2(3, 3), vec2(3, 4), vec2(4, 4)])
  expect world.farm.cells_of(:track) == Cell { x: 1, y: 1 }.line_to(Cell { x: 4, y: 4 })
}

test "a tap beside a hedge makes a gate, and one that's far from any is refused" {
  var world = with_one_field()
  draw(edit world, :gate, [vec2(60.5, 15.5)])
  expect world.farm.ground_at(Cell { x: 60, y: 16 }) == :gate
  expect draw(edit world, :gate, [vec2(60.5, 13.5)]) fails Refusal.no_hedge
}

// Whether a machine could get in, after the field's gate has been shut and the Gate tool is tapped.
fn is_opened_by_tap(cell: Cell) -> Bool {
  var world = with_one_field()
  landscaping.change_ground(edit world, world.farm.cells_of(:gate), :toggle_gate)
  draw(edit world, :gate, [center_of(cell)])
  Survey(world.farm, yard.pit).ticks_from(world.plots[0].field.cell_at(0)) is not none
}

test "a tap on the corner of a hedge makes a gate that leads into the field" {
  expect is_opened_by_tap(Cell { x: 50, y: 16 })
}

test "a second tap on a corner shuts the gate that the first one made" {
  var world = with_one_field()
  before = copy world.farm
  for _ in 0..2 { draw(edit world, :gate, [vec2(73.5, 25.5)]) }
  expect world.farm == before
}

test "a tap anywhere on or beside a hedge makes a gate that leads into the field" {
  set_time_limit(120s)
  around = Area { left: 49, top: 15, right: 74, bottom: 26 }
  crop = Area { left: 52, top: 18, right: 71, bottom: 23 }
  expect is_opened_by_tap(each(around.cells().filter(cell => not crop.has(cell))))
}

test "a field is cleared by a tap, and not by a drag that strays into it" {
  var world = with_one_field()
  draw(edit world, :clear, [vec2(60, 10), vec2(60, 20)])
  expect world.plots.size == 1
  draw(edit world, :clear, [vec2(60, 20)])
  expect world.plots.is_empty()
}
