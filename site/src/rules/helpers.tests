import ./field { Field }
import ./grid { Cell }
import ./landscaping
import ./machine { MachineId }
import ./world { World, ticks_per_second }
import ./traffic

// Runs the world until something is true of it, which has to happen within ten minutes.
pub fn run_until(edit world: World, is_done: fn(World) -> Bool) {
  deadline = world.now + 600 * ticks_per_second
  while not is_done(world) and world.now < deadline { world.tick() }
  expect is_done(world)
}

// The field is east of the yard, and has six rows of 20 cells, which is nearly three tanks of
// grain. It gets one combine.
pub fn with_one_field() -> World {
  var world = World()
  landscaping.add_field(edit world, Cell { x: 50, y: 16 }, Cell { x: 73, y: 25 }, squad_size: 1)
  world
}

// Runs the world until a machine is at work in one of its fields, and returns that machine.
pub fn await_worker(edit world: World, plot: Int) -> MachineId {
  field = copy world.plots[plot].field
  run_until(edit world, later => worker_in(later, field) is not none)
  worker_in(world, field) else panic("nobody is working")
}

fn worker_in(world: World, field: Field) -> MachineId? {
  MachineId.of(
    try world.drivers.find_where(driver => driver.job is :working(its, _) and its.field == field)
  )
}

// Puts grain from the silos straight into a combine's tank.
pub fn fill_tank(edit world: World, combine: MachineId, grain: Size) {
  world.farm.sow(world.footprint(combine).cell, grain)
  world.farm.cut(combine)
}

// Only drives the machines, so that each stays where it arrives and isn't sent home.
pub fn run_traffic(edit world: World, ticks: Int) {
  for _ in 0..ticks {
    for id in 0..machine.fleet_size { traffic.follow_route(edit world, id) }
  }
}
