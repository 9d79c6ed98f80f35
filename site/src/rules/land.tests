import random
import ./drawn_farms { corners_beside, meddle }
import ./farm { total_grain }
import ./grid { Area }
import ./helpers { await_worker, run_until }
import ./home_farm
import ./yard

fn at(x: Int, y: Int) -> Cell { Cell { x, y } }

fn reloaded(world: World) -> World {
  Land.of(world).new_world() else panic("the land was refused")
}

fn fields_of(world: World) -> List<Field> { world.plots.map(plot => plot.field) }

fn gates_in(world: World, area: Area) -> List<Cell> {
  world.farm.cells_of(:gate).filter(gate => area.has(gate))
}

test "a field, a track, a shut gate and what was cleared all come back as they were left" {
  var left = home_farm.new()
  left.run(home_farm.opening_seconds)
  landscaping.add_field(edit left, at(72, 38), at(58, 26))
  landscaping.change_ground(edit left, at(60, 22).line_to(at(60, 26)), :lay_track)
  landscaping.change_ground(edit left, [at(6, 17)], :toggle_gate)
  landscaping.remove_field(edit left, at(49, 35))
  landscaping.change_ground(edit left, [at(53, 24)], :clear)

  world = reloaded(left)
  field = world.plots[5].field
  expect world.farm.ground == left.farm.ground and fields_of(world) == fields_of(left)
  expect gates_in(world, field.area) == [at(60, 26)]
  expect [at(6, 17), at(49, 35), at(53, 24)].map(cell => world.farm.ground_at(cell))
    == [Ground.hedge, :meadow, :meadow]
  expect field.cell(0, 0) == at(70, 36) and field.heading_of(0) == :west
  expect world.farm.machines == yard.bare_farm().machines
}

test "fields are sown oldest first, and one that the silos can't cover waits for a drill" {
  set_time_limit(240s)
  var left = home_farm.new()
  left.run(home_farm.opening_seconds)
  for field in fields_of(left) { landscaping.remove_field(edit left, field.cell_at(0)) }
  left.run(90)
  landscaping.add_field(edit left, at(46, 0), at(75, 43))
  landscaping.add_field(edit left, at(0, 0), at(19, 43))
  left.run(240)
  landscaping.add_field(edit left, at(19, 0), at(46, 16))

  var world = reloaded(left)
  expect fields_of(world) == fields_of(left)
  expect world.plots.map(plot => plot.stage is :sown(_)) == [true, true, false]
  expect world.farm.silos == 30_849 and world.farm.tally().standing == 211_452 + 117_699

  run_until(edit world, later => later.plots[2].stage is :sown(_))
  run_until(edit world, later => later.plots[2].stage is :stubble(_))
  expect world.plots[2].field.crop_cells().all(cell => world.farm.crop_at(cell) == 0)
}

test "a small field is sown even if an older one can't be" {
  var left = World()
  for (corner, opposite) in [
    (at(0, 0), at(29, 43)), (at(46, 0), at(75, 43)), (at(31, 0), at(44, 9)),
  ] {
    landscaping.add_field(edit left, corner, opposite)
    for cell in Area.between(corner, opposite).cells() { left.farm.uproot(cell) }
  }

  expect reloaded(left).plots.map(plot => plot.stage is :sown(_)) == [true, false, true]
}

test "a field that was left without a gate has none, and waits for one while the rest are cut" {
  set_time_limit(240s)
  var left = home_farm.new()
  landscaping.change_ground(edit left, [at(30, 14), at(48, 11)], :toggle_gate)

  var world = reloaded(left), is_cut = List.filled(6, false)
  area = copy world.plots[1].field.area
  expect gates_in(world, area).is_empty()
  for _ in 0..400 {
    world.run(1)
    expect not world.farm.machines.any(machine => area.has(machine.footprint.next))
    for k, plot in world.plots {
      if plot.stage is :stubble(_) { is_cut[k] = true }
    }
  }

  expect is_cut == [true, false, true, true, true, true]
  landscaping.change_ground(edit world, [at(30, 14)], :toggle_gate)
  expect yard.kind_of(await_worker(edit world, 1)) == :combine
}

test "whatever is drawn, the same land comes back, with all the grain and every machine in its bay" (
  seed: u32,
) {
  set_time_limit(600s)
  var rng = random.new(seed), left = home_farm.new()
  for _ in 0..20 {
    meddle(edit left, edit rng)
    left.run(1)
    if rng.choice(left.plots) is some(plot)
        and corners_beside(plot.field.area, edit rng) is some((a, b)) {
      landscaping.add_field(edit left, a, b) catch _ {}
    }

    world = reloaded(left)
    expect world.farm.ground == left.farm.ground and fields_of(world) == fields_of(left)
    expect world.farm.machines == yard.bare_farm().machines
    expect world.farm.crop.sum() + world.farm.silos == total_grain
  }
}
