import ./rules/helpers { await_worker, run_until, with_one_field }

test "a combine counts down to its stop, waits there, and unloads once there's a cart" {
  var world = World { ..with_one_field(), carts_on_duty: 0 }
  expect describe(world, 0) == "Parked"
  combine = await_worker(edit world, 0)
  run_until(edit world, later => describe(later, combine) == "Full in 10 s")
  world.run(9)
  expect world.drivers[combine].speed > 0
  world.run(2)
  expect describe(world, combine) == "Full, stopped"

  world.carts_on_duty = 1
  run_until(edit world, later => later.farm.tally().in_carts > 0)
  expect describe(world, combine) == "Unloading"
}
