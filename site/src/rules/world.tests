import random
import ./drawn_farms { drawn_farm, meddle }
import ./farm { Tally }
import ./home_farm

test "on the home farm every field is harvested again and again, and the combines hardly ever stop" {
  set_time_limit(120s)
  var world = home_farm.new(), harvests = List.filled(6, 0), working = 0, stopped = 0
  for _ in 0..15 * 60 * ticks_per_second {
    world.tick()
    for k, plot in world.plots {
      if plot.stage == :stubble(world.now - 1) { harvests[k] += 1 }
    }

    combines = world.drivers[..yard.combine_count]
    expect world.now < 5 * ticks_per_second
      or combines.any(driver => driver.job.field() is not none)
    for driver in combines {
      if driver.job is not :working(_, _) { continue }
      working += 1
      if driver.speed == 0 { stopped += 1 }
    }
  }

  expect harvests.all(count => count >= 2)
  expect stopped < working / 200
}

// Says where a tick's grain went, going only by the farm before and after it.
fn expect_honest_tick(before: Farm, after: Farm) {
  var sown = 0, cut = 0, tipped = 0, gathered = 0
  if after.crop != before.crop {
    for index, grain in after.crop {
      lost = before.crop[index] - grain
      if lost <= 0 {
        sown -= lost
      } else {
        cut += lost
        expect before.machines.any(
          machine => machine.kind == :combine and machine.footprint.cell.index() == index
        )
      }
    }
  }

  for id, machine in before.machines {
    gained = after.machines[id].grain - machine.grain
    if machine.footprint.next == yard.past_pit { tipped -= gained } else { gathered += gained }
  }

  expect after.silos - before.silos == tipped - sown
  expect cut == gathered
}

test "left alone, the silos only gain what's tipped at the pit, and crop only falls as it's cut" {
  set_time_limit(240s)
  var world = World { ..home_farm.new(), carts_on_duty: each(4, 0) }
  for _ in 0..15 * 60 * ticks_per_second {
    before = copy world.farm
    world.tick()
    expect_honest_tick(before, world.farm)
  }
}

test "the carts are numbered from 1, which is the order that they go on duty in" {
  expect World().ids_of(:cart).map(yard.number_of) == [1, 2, 3, 4, 5, 6]
}

test "left alone for 1,000 seconds, the opening farm has its grain where it always has" {
  set_time_limit(120s)
  var world = home_farm.new()
  world.run(1_000)
  expect world.farm.tally()
    == Tally { standing: 78_205, in_tanks: 6_427, in_carts: 0, in_silos: 275_368 }
}

// Runs the world, and adds to a digest of where each machine is and what it holds in every tick.
fn record(edit world: World, seconds: Int, edit digest: Int) {
  for _ in 0..seconds * ticks_per_second {
    world.tick()
    for id, machine in world.farm.machines {
      for part in [machine.footprint.next.index(), machine.grain, world.drivers[id].remaining] {
        digest = (digest * 31 + part) % 1_000_000_007
      }
    }
  }
}

// The digests in these two tests were taken from the program as it was before there were squads.
test "with one combine to a field, the opening farm runs tick for tick as it always has" {
  set_time_limit(240s)
  (carts_on_duty, expected) = each((0, 935_989_260), (1, 295_009_738), (4, 445_144_783))
  var world = World { ..home_farm.new(), carts_on_duty }, digest = 0
  record(edit world, 1_000, edit digest)
  expect digest == expected
}

test "with one combine to a field, drawn farms that the viewer changes run as they always have" {
  set_time_limit(240s)
  expected = [901_580_877, 867_064_022, 446_335_533, 979_603_757, 446_887_108, 901_096_260]
  seed = each(0..6)
  var rng = random.new(seed), digest = 0
  var world = drawn_farm(edit rng)
  for _ in 0..15 {
    record(edit world, 20, edit digest)
    meddle(edit world, edit rng)
  }

  expect digest == expected[seed]
}
