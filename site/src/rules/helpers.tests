// What the tests of the rules share. A field is given by its place in `world.plots`.
import ./course { Course }
import ./crop { Plot }
import ./field { Field }
import ./grid { Cell }
import ./home_farm
import ./land { Land }
import ./landscaping
import ./machine { MachineId }
import ./routes { Goal }
import ./world { World, ticks_per_second }
import ./traffic
import ./yard

// The first cart to go on duty.
pub const cart = 6

pub fn at(x: Int, y: Int) -> Cell { Cell { x, y } }

// Runs the world until something is true of it, which has to happen within ten minutes.
pub fn run_until(edit world: World, is_done: fn(World) -> Bool) {
  deadline = world.now + 600 * ticks_per_second
  while not is_done(world) and world.now < deadline { world.tick() }
  expect is_done(world)
}

// The field is east of the yard, and has six rows of 20 cells, which is nearly three tanks of
// grain. It gets one combine.
pub fn with_one_field() -> World {
  var world = World()
  landscaping.add_field(edit world, at(50, 16), at(73, 25), squad_size: 1)
  world
}

// Runs the world until a machine is at work in one of its fields, and returns that machine.
pub fn await_worker(edit world: World, plot: Int) -> MachineId {
  field = copy world.plots[plot].field
  run_until(edit world, later => worker_in(later, field) is not none)
  worker_in(world, field) else panic("nobody is working")
}

fn worker_in(world: World, field: Field) -> MachineId? {
  MachineId.of(
    try world.drivers.find_where(driver => driver.job is :working(its, _) and its.field == field)
  )
}

// Puts grain from the silos straight into a combine's tank.
pub fn fill_tank(edit world: World, combine: MachineId, grain: Size) {
  world.farm.sow(world.footprint(combine).cell, grain)
  world.farm.cut(combine)
}

// Only drives the machines, so that each stays where it arrives and isn't sent home.
pub fn run_traffic(edit world: World, ticks: Int) {
  for _ in 0..ticks {
    for id in 0..machine.fleet_size { traffic.follow_route(edit world, id) }
  }
}

// Drives a machine until it has got to a goal, while all the others stand still.
pub fn drive_to(edit world: World, id: MachineId, goal: Goal) {
  expect traffic.send_to(edit world, id, :parking, goal)
  while not world.drivers[id].has_arrived() { traffic.follow_route(edit world, id) }
}

// The course of a machine that has the field to itself.
pub fn whole_course(field: Field) -> Course {
  Course { field, first_pass: 0, rows: List.filled_by(field.row_count, row => row) }
}

// For a tap with Clear or Squad, any cell that's inside the hedge will do.
pub fn inside(plot: Plot) -> Cell { plot.field.cell(0, 0) }

pub fn gates_of(world: World, plot: Int) -> List<Cell> {
  world.farm.cells_of(:gate).filter(gate => world.plots[plot].field.area.has(gate))
}

// This is refused if a machine is in one of them.
pub fn shut_gates(edit world: World, plot: Int) {
  gates = gates_of(world, plot)
  landscaping.change_ground(edit world, gates, :toggle_gate)
}

// Takes a field's crop straight to the silos, as if it had just been harvested.
pub fn reap(edit world: World, plot: Int) {
  for cell in world.plots[plot].field.crop_cells() { world.farm.uproot(cell) }
  world.plots[plot].stage = :stubble(world.now)
}

pub fn add_stubble(edit world: World, corner: Cell, opposite: Cell) {
  landscaping.add_field(edit world, corner, opposite)
  reap(edit world, world.plots.size - 1)
}

pub fn clear_all_fields(edit world: World) {
  for plot in copy world.plots { landscaping.remove_field(edit world, inside(plot)) }
}

// The farm that a reload makes of a world's land, before any work has begun.
pub fn reloaded(world: World) -> World {
  Land.of(world).new_world() else panic("the land was refused")
}

// The opening farm as the page shows it.
pub fn as_page_opens() -> World {
  var world = home_farm.new()
  world.run(home_farm.opening_seconds)
  world
}

// The same, once all six fields have been cleared and the machines have got home.
pub fn cleared_farm() -> World {
  var world = as_page_opens()
  clear_all_fields(edit world)
  run_until(
    edit world,
    later => later.drivers.all(driver => driver.job == :idle)
      and later.farm.machines.all(its => its.grain == 0 and yard.area.has(its.footprint.tail)),
  )
  world
}

// The field is across the top of the farm, and has 13 rows of 72 cells.
pub fn with_wide_field(carts_on_duty: Int) -> World {
  var world = World { ..cleared_farm(), carts_on_duty }
  landscaping.add_field(edit world, at(0, 0), at(75, 16))
  world
}
