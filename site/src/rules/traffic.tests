import ./helpers { run_traffic }

fn send_off(edit world: World, id: MachineId, x: Int, y: Int) {
  expect send_to(edit world, id, :parking, Goal { cells: [Cell { x, y }] })
}

// A lane runs east along row 10 between two hedges, from column 50 to a dead end at column 70.
fn with_lane() -> World {
  var world = World()
  for x in 50..=71 {
    for y in 9..=11 {
      world.farm.set_ground(Cell { x, y }, if y == 10 and x < 71 { :track } else { :hedge })
    }
  }

  world
}

test "a machine drives to its goal, and stops there" {
  var world = World()
  send_off(edit world, 6, 55, 30)
  run_traffic(edit world, 20 * ticks_per_second)
  expect world.footprint(6).next == Cell { x: 55, y: 30 }
  expect world.drivers[6].has_arrived() and world.drivers[6].speed == 0
}

test "a driver whose way is shut gives up" {
  var world = with_lane()
  send_off(edit world, 6, 70, 10)
  world.farm.set_ground(Cell { x: 60, y: 10 }, :hedge)
  run_traffic(edit world, 30 * ticks_per_second)
  expect world.footprint(6).next.x < 60
  expect world.drivers[6].job == :idle
}

test "a driver waits behind a machine that blocks the lane, and in the end squeezes past" {
  var world = with_lane()
  send_off(edit world, 6, 60, 10)
  run_traffic(edit world, 30 * ticks_per_second)
  send_off(edit world, 7, 70, 10)
  while world.drivers[7].waited < 3 * ticks_per_second and not world.drivers[7].has_arrived() {
    run_traffic(edit world, 1)
  }

  expect world.footprint(7).next == world.footprint(6).last
  run_traffic(edit world, 10 * ticks_per_second)
  expect world.footprint(7).next == Cell { x: 70, y: 10 }
}

test "two machines that meet in a lane pass without stopping" {
  var world = with_lane()
  send_off(edit world, 6, 70, 10)
  send_off(edit world, 7, 47, 10)
  run_traffic(edit world, 30 * ticks_per_second)
  send_off(edit world, 6, 47, 5)
  send_off(edit world, 7, 70, 10)
  for _ in 0..20 * ticks_per_second {
    run_traffic(edit world, 1)
    expect world.drivers.all(driver => driver.waited == 0)
  }

  expect world.drivers.all(driver => driver.has_arrived())
}
