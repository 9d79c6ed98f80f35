import random
import ./drawn_farms { any_cell, corners_beside, drawn_farm }
import ./helpers { clear_all_fields, gates_of, run_traffic }
import ./home_farm
import ./plain

const corner = Cell { x: 50, y: 16 }
const opposite = Cell { x: 65, y: 24 }

test "a new field is sown from the silos, and has a gate on the side toward them" {
  var world = World()
  add_field(edit world, corner, opposite)
  expect world.farm.crop.count(grain => grain > 0) == 12 * 5
  expect world.farm.silos == farm.total_grain - world.farm.tally().standing
  expect gates_of(world, 0).map(gate => gate.x) == [50]
}

test "a track makes a gate where it meets a hedge, whichever came first" {
  var world = World()
  change_ground(edit world, Cell { x: 55, y: 10 }.line_to(Cell { x: 55, y: 18 }), :lay_track)
  add_field(edit world, corner, opposite)
  change_ground(edit world, Cell { x: 60, y: 30 }.line_to(Cell { x: 60, y: 20 }), :lay_track)
  expect gates_of(world, 0) == [Cell { x: 55, y: 16 }, Cell { x: 60, y: 24 }]
  expect world.farm.ground_at(Cell { x: 60, y: 20 }) == :soil

  change_ground(edit world, [Cell { x: 55, y: 16 }], :toggle_gate)
  expect gates_of(world, 0) == [Cell { x: 60, y: 24 }]
}

test "a diagonal track can be driven through a copse" {
  var world = home_farm.new()
  end = Cell { x: 75, y: 43 }
  change_ground(edit world, Cell { x: 70, y: 38 }.line_to(end), :lay_track)
  expect Survey(world.farm, yard.pit).ticks_from(end) is not none
}

test "a field that's drawn over a diagonal track gets a gate for it" {
  var world = World()
  change_ground(edit world, Cell { x: 52, y: 10 }.line_to(Cell { x: 62, y: 20 }), :lay_track)
  add_field(edit world, corner, opposite)
  expect gates_of(world, 0) == [Cell { x: 58, y: 16 }]
}

// Whether a machine can get from one cell to the next, straight or round a corner.
fn can_pass(farm: Farm, from: Cell, to: Cell) -> Bool {
  [to, Cell { x: from.x, y: to.y }, Cell { x: to.x, y: from.y }].any(
    via => plain.step_time(farm, from, via.x - from.x, via.y - from.y) is not none
      and plain.step_time(farm, via, to.x - via.x, to.y - via.y) is not none
  )
}

test "a track in any direction can be driven along, whatever trees and hedges it goes through" (
  seed: u32,
) {
  set_time_limit(120s)
  var rng = random.new(seed)
  var world = drawn_farm(edit rng)
  for cell in world.farm.cells_of(:meadow) {
    if rng.below(2) == 0 { world.farm.set_ground(cell, :wood) }
  }

  (from, to) = (any_cell(edit rng), any_cell(edit rng))
  line = from.line_to(to)
  change_ground(edit world, line, :lay_track)
  is_off_limits = line.map(cell => world.farm.crop_at(cell) > 0 or yard.buildings.has(cell))
  for k in 1..line.size {
    expect is_off_limits[k - 1] or is_off_limits[k] or can_pass(world.farm, line[k - 1], line[k])
  }
}

test "a track in any direction has a gate where it enters a field's side, whichever came first" (
  from: Cell,
  to: Cell,
  is_track_first: Bool,
) {
  var world = World()
  (area, line) = (Area.between(corner, opposite), from.line_to(to))
  if not is_track_first { add_field(edit world, corner, opposite) }
  change_ground(edit world, line, :lay_track)
  if is_track_first { add_field(edit world, corner, opposite) }

  for k in 1..line.size {
    if area.has(line[k - 1]) == area.has(line[k]) { continue }
    entry = if area.has(line[k]) { line[k] } else { line[k - 1] }
    is_corner = [corner.x, opposite.x].has(entry.x) and [corner.y, opposite.y].has(entry.y)
    expect is_corner or gates_of(world, 0).has(entry)
  }
}

test "fields may share a hedge, but not overlap each other or the yard" {
  var world = World()
  add_field(edit world, corner, opposite)
  expect add_field(
    edit world,
    Cell { x: 50, y: 23 },
    Cell { x: 65, y: 33 },
  ) fails Refusal.land_in_use
  expect add_field(
    edit world,
    Cell { x: 20, y: 10 },
    Cell { x: 31, y: 18 },
  ) fails Refusal.land_in_use
  expect add_field(edit world, Cell { x: 50, y: 24 }, Cell { x: 65, y: 33 }) succeeds
}

test "no hedge is planted on a machine" {
  var world = World()
  add_field(edit world, corner, opposite)
  traffic.send_to(edit world, 6, :parking, routes.Goal { cells: gates_of(world, 0) })
  run_traffic(edit world, 60 * ticks_per_second)
  expect change_ground(
    edit world,
    gates_of(world, 0),
    :toggle_gate,
  ) fails Refusal.machine_in_the_way

  traffic.send_to(edit world, 6, :parking, routes.Goal { cells: [Cell { x: 5, y: 5 }] })
  run_traffic(edit world, 60 * ticks_per_second)
  expect field_refusal(world.farm, Cell { x: 0, y: 0 }, Cell { x: 12, y: 9 }) == :machine_in_the_way
}

test "a field isn't made without the grain to sow it" {
  var world = World()
  world.farm.sow(Cell { x: 0, y: 0 }, farm.total_grain - 1_000)
  expect field_refusal(world.farm, corner, opposite) == :too_little_grain
}

test "every field of the home farm can be reached from the yard" {
  world = home_farm.new()
  to_silos = Survey(world.farm, yard.pit)
  expect world.plots.count(plot => to_silos.ticks_from(plot.field.way_in()) is not none) == 6
}

test "a field whose only gate leads into another field gets one of its own" {
  var world = World()
  add_field(edit world, Cell { x: 60, y: 16 }, Cell { x: 75, y: 24 })
  add_field(edit world, corner, Cell { x: 60, y: 24 })
  expect world.farm.cells_of(:gate).map(gate => gate.x).sorted() == [50, 60]
}

test "a field that's drawn across another's only gate doesn't shut that one in" {
  var world = World()
  add_field(edit world, Cell { x: 60, y: 16 }, Cell { x: 75, y: 25 })
  add_field(edit world, Cell { x: 54, y: 10 }, Cell { x: 59, y: 30 })
  expect Survey(world.farm, yard.pit).ticks_from(world.plots[0].field.way_in()) is not none
}

test "ground that can only be reached at a new field's corner gets a gate there" {
  var world = World()
  for cell in [Cell { x: 48, y: 16 }, Cell { x: 49, y: 15 }, Cell { x: 49, y: 17 }] {
    world.farm.set_ground(cell, :water)
  }

  add_field(edit world, corner, opposite)
  expect Survey(world.farm, yard.pit).ticks_from(Cell { x: 49, y: 16 }) is not none
}

test "a new field never cuts any ground off from the silos, apart from its own hedge and crop" (
  seed: u32,
) {
  set_time_limit(300s)
  var rng = random.new(seed)
  var world = drawn_farm(edit rng), before = plain.drive_times(world.farm, [yard.past_pit])
  for _ in 0..200 {
    neighbor = rng.choice(world.plots)?.field.area else return
    (a, b) = corners_beside(neighbor, edit rng) else continue
    add_field(edit world, a, b) catch _ { continue }

    after = plain.drive_times(world.farm, [yard.past_pit])
    for index, time in before {
      cell = Cell.from_index(index)
      is_planted = Area.between(a, b).has(cell)
        and (not Area.between(a, b).surrounds(cell) or world.farm.crop_at(cell) > 0)
      expect time is none or is_planted or after[index] is not none
    }

    before = after
  }
}

test "removing a field returns its grain, and leaves its neighbor's hedge whole" {
  var world = World()
  add_field(edit world, corner, opposite)
  before = copy world.farm
  add_field(edit world, Cell { x: 50, y: 24 }, Cell { x: 65, y: 33 })
  remove_field(edit world, Cell { x: 55, y: 30 })
  expect world.farm == before
}

type Edit = field(Cell, Cell) | change(Cell, Cell, Change) | remove(Cell) | pause
type Edits = List<Edit> where it.size <= 12

fn apply(edit world: World, step: Edit) {
  match step {
    :field(a, b) => add_field(edit world, a, b)
    :change(a, b, change) => change_ground(edit world, a.line_to(b), change)
    :remove(cell) => remove_field(edit world, cell)
    :pause => world.run(8)
  }
}

test "whatever is drawn during a harvest, every machine and all the grain can still get home" (
  edits: Edits,
) {
  set_time_limit(300s)
  var world = home_farm.new()
  world.run(42)
  for step in edits {
    before = copy world
    apply(edit world, step) catch _ { expect world == before }
    world.run(2)
  }

  clear_all_fields(edit world)
  helpers.run_until(
    edit world,
    later => later.farm.silos == farm.total_grain
      and later.farm.machines.all(machine => yard.area.has(machine.footprint.next)),
  )
}
