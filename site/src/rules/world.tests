import ./home_farm

test "on the home farm every field is harvested again and again, and the combines hardly ever stop" {
  set_time_limit(120s)
  var world = home_farm.new(), harvests = List.filled(6, 0), working = 0, stopped = 0
  for _ in 0..15 * 60 * ticks_per_second {
    world.tick()
    for k, plot in world.plots {
      if plot.stage == :stubble(world.now - 1) { harvests[k] += 1 }
    }

    combines = world.drivers[..yard.combine_count]
    expect world.now < 5 * ticks_per_second
      or combines.any(driver => driver.job.field() is not none)
    for driver in combines {
      if driver.job is not :working(_, _) { continue }
      working += 1
      if driver.speed == 0 { stopped += 1 }
    }
  }

  expect harvests.all(count => count >= 2)
  expect stopped < working / 200
}

test "the carts are numbered from 1, which is the order that they go on duty in" {
  expect World().ids_of(:cart).map(yard.number_of) == [1, 2, 3, 4, 5, 6]
}
