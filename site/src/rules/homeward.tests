import ./grid { Cell }
import ./helpers { cart, gates_of, run_until, with_one_field }
import ./routes { Goal }

test "a cart that finds its way home shut keeps its load until the gate is open again" {
  var world = World { ..with_one_field(), carts_on_duty: 1 }
  run_until(edit world, later => later.drivers[cart].job == :to_silos)
  load = world.farm.machines[cart].grain

  // It's standing at the gate when that shuts, and nobody tells it to plan again.
  gate = gates_of(world, 0)[0]
  traffic.send_to(edit world, cart, :idle, Goal { cells: [Cell { ..gate, x: gate.x + 1 }] })
  while not world.drivers[cart].has_arrived() { traffic.follow_route(edit world, cart) }
  head_home(edit world, cart)
  expect world.drivers[cart].job == :to_silos
  world.farm.set_ground(gate, :hedge)
  world.run(5)
  expect world.drivers[cart].job == :idle and world.farm.machines[cart].grain == load

  world.farm.set_ground(gate, :gate)
  run_until(edit world, later => later.farm.machines[cart].grain < load)
  expect world.footprint(cart).next == yard.past_pit
}
