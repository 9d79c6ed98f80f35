import ./home_farm

test "on the home farm every field is harvested again and again, and the combines hardly ever stop" {
  set_time_limit(120s)
  var world = home_farm.new(), harvests = List.filled(6, 0), working = 0, stopped = 0
  for _ in 0..15 * 60 * ticks_per_second {
    world.tick()
    for k, plot in world.plots {
      if plot.stage == :stubble(world.now - 1) { harvests[k] += 1 }
    }

    combines = world.drivers[..yard.combine_count]
    expect world.now < 5 * ticks_per_second
      or combines.any(driver => driver.job.field() is not none)
    for driver in combines {
      if driver.job is not :working(_, _) { continue }
      working += 1
      if driver.speed == 0 { stopped += 1 }
    }
  }

  expect harvests.all(count => count >= 2)
  expect stopped < working / 200
}

// Says where a tick's grain went, going only by the farm before and after it.
fn expect_honest_tick(before: Farm, after: Farm) {
  var sown = 0, cut = 0, tipped = 0, gathered = 0
  if after.crop != before.crop {
    for index, grain in after.crop {
      lost = before.crop[index] - grain
      if lost <= 0 {
        sown -= lost
      } else {
        cut += lost
        expect before.machines.any(
          machine => machine.kind == :combine and machine.footprint.cell.index() == index
        )
      }
    }
  }

  for id, machine in before.machines {
    gained = after.machines[id].grain - machine.grain
    if machine.footprint.next == yard.past_pit { tipped -= gained } else { gathered += gained }
  }

  expect after.silos - before.silos == tipped - sown
  expect cut == gathered
}

test "left alone, the silos only gain what's tipped at the pit, and crop only falls as it's cut" {
  set_time_limit(240s)
  var world = World { ..home_farm.new(), carts_on_duty: each(4, 0) }
  for _ in 0..15 * 60 * ticks_per_second {
    before = copy world.farm
    world.tick()
    expect_honest_tick(before, world.farm)
  }
}

test "the carts are numbered from 1, which is the order that they go on duty in" {
  expect World().ids_of(:cart).map(yard.number_of) == [1, 2, 3, 4, 5, 6]
}
