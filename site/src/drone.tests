import ./rules/helpers { await_worker, run_until, with_one_field }

test "a tour leaves a combine for the cart that comes to it, and follows that to the silos" {
  var world = World { ..with_one_field(), carts_on_duty: 1 }
  combine = await_worker(edit world, 0)
  expect start_tour(world) == :touring(combine)

  run_until(edit world, later => later.drivers[6].job is :to_meeting(_))
  expect Flight.touring(combine).updated(world) == :touring(6)
  expect Flight.following(combine).updated(world) == :following(combine)

  run_until(edit world, later => later.drivers[6].job == :to_silos)
  expect Flight.touring(6).updated(world) == :touring(6)
}
