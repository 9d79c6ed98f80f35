import random
import ./crop
import ./drawn_farms { any_cell }
import ./helpers { add_stubble, gates_of, reloaded, run_until, shut_gates }
import ./plain
import ./routes { Survey }
import ./yard

// The farm as the page would show it after a reload.
fn reopened(left: World) -> World {
  var world = reloaded(left)
  run_until(edit world, is_time_to_open)
  world
}

test "the opening farm is shown 100 seconds after work began" {
  var world = new()
  run_until(edit world, is_time_to_open)
  expect world.now == 100 * ticks_per_second
}

test "a farm with only the smallest field opens while that's being cut" {
  var left = untilled()
  landscaping.add_field(edit left, at(50, 16), at(59, 21))
  tally = reopened(left).farm.tally()
  expect tally.standing > 0 and tally.in_tanks > 0
}

test "a farm with no field to get to opens with every machine in its bay" {
  var left = untilled()
  if each(false, true) {
    landscaping.add_field(edit left, at(50, 16), at(59, 21))
    shut_gates(edit left, 0)
  }

  expect reopened(left).farm.machines == yard.bare_farm().machines
}

test "stubble that a reload leaves too little grain for gets a drill once a gate is opened" {
  var left = untilled()
  for (corner, opposite) in [
    (at(46, 0), at(75, 43)), (at(0, 0), at(19, 43)), (at(20, 0), at(45, 15)),
  ] {
    add_stubble(edit left, corner, opposite)
  }

  gates = gates_of(left, 1)
  for plot in 0..2 { shut_gates(edit left, plot) }
  var world = reopened(left)
  expect world.farm.silos == 30_849 and crop.seed_for(world.plots[2].field) > 30_849
  expect world.farm.machines == yard.bare_farm().machines

  landscaping.change_ground(edit world, gates, :toggle_gate)
  world.run(30)
  expect world.ids_of(:drill).any(id => world.drivers[id].job is :working(_, _))
}

test "saved land opens with work under way just if a field can be reached" (seed: u32) {
  set_time_limit(600s)
  var rng = random.new(seed), left = untilled()
  for _ in 0..1 + rng.below(6) {
    corner = any_cell(edit rng)
    opposite = Cell.at(corner.x + 9 + rng.below(8), corner.y + 5 + rng.below(4)) else continue
    landscaping.add_field(edit left, corner, opposite) catch _ { continue }
    if rng.below(3) == 0 { shut_gates(edit left, left.plots.size - 1) }
  }

  times = plain.drive_times(left.farm, [yard.past_pit])
  expect reopened(left).drivers.any(driver => driver.job.field() is not none)
    == left.plots.any(plot => times[plot.field.way_in().index()] is not none)
}

// As many fields as fit, which are open to each other but have no gate toward the yard.
fn crowded_and_cut_off() -> World {
  var world = untilled()
  for corner in grid.whole_map.cells() {
    opposite = Cell.at(corner.x + 9, corner.y + 5) else continue
    landscaping.add_field(edit world, corner, opposite) catch _ { continue }
  }

  for gate in world.farm.cells_of(:gate) { world.farm.set_ground(gate, :hedge) }
  to_pit = Survey(world.farm, yard.pit)
  for hedge in world.farm.cells_of(:hedge) {
    beside = grid.Heading.all.filter_map(heading => hedge.neighbor(heading))
    if beside.all(cell => to_pit.ticks_from(cell) is none) { world.farm.set_ground(hedge, :gate) }
  }

  world
}

test "on the most crowded land, a field that can be reached gets a combine behind all that can't" {
  set_time_limit(120s)
  var world = reopened(crowded_and_cut_off())
  expect world.plots.size > 50 and world.farm.machines == yard.bare_farm().machines

  // One field is shut off from the rest, and opened to the yard.
  to_pit = Survey(world.farm, yard.pit)
  hedges = world.farm.cells_of(:hedge)
  for index, plot in reverse copy world.plots {
    area = plot.field.area
    gate = hedges.first_where(
      cell => cell.y == area.top
        and area.left < cell.x < area.right
        and cell.neighbor(:north) is some(outside)
        and to_pit.ticks_from(outside) is not none
    ) else continue
    shut_gates(edit world, index)
    landscaping.change_ground(edit world, [gate], :toggle_gate)
    world.run(1)
    expect world.drivers.filter_map(driver => driver.job.field()) == [plot.field]
    break
  }
}
