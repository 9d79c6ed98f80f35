import random
import ./drawn_farms { draw_field }
import ./grid { Heading }
import ./helpers {
  add_stubble, at, await_worker, drive_to, fill_tank, gates_of, reap, run_until, with_one_field,
}
import ./landscaping

test "a combine drives out to a ripe field, and cuts all of it in alternating rows" {
  var world = with_one_field(), headings = List<Heading>()
  id = await_worker(edit world, 0)
  while world.drivers[id].job is :working(course, step) {
    if course.field.offset_at(step) == 5 and headings.size == course.row_at(step) {
      headings.push(world.footprint(id).heading())
    }

    world.tick()
  }

  expect headings == [:east, :west, :east, :west, :east, :west]
  expect world.farm.tally().standing == 0
  expect world.plots[0].stage is :stubble(_)
}

test "a combine that no cart comes to stops just where it was forecast to" {
  var world = World { ..with_one_field(), carts_on_duty: 0 }
  id = await_worker(edit world, 0)
  course = Course.whole(world.plots[0].field)
  stop = forecast.stopping_step(course, world.farm.crop, 0, machine.tank_capacity)
    else panic("it won't stop")
  world.run(60)
  expect world.drivers[id].job == :working(course, stop) and world.drivers[id].speed == 0
}

test "a combine with just enough room for its field finishes it without a cart" {
  var world = World { ..World(), carts_on_duty: 0 }
  landscaping.add_field(edit world, Cell { x: 50, y: 16 }, Cell { x: 63, y: 22 })
  id = await_worker(edit world, 0)
  fill_tank(edit world, id, machine.tank_capacity - world.farm.tally().standing)
  world.run(40)
  expect world.plots[0].stage is :stubble(_)
}

test "no combine sets out for a field until it has a gate" {
  var world = with_one_field()
  gates = gates_of(world, 0)
  landscaping.change_ground(edit world, gates, :toggle_gate)
  world.run(15)
  expect world.drivers.all(driver => driver.job.field() is none)

  landscaping.change_ground(edit world, gates, :toggle_gate)
  world.run(2)
  expect world.drivers.count(driver => driver.job.field() is not none) == 1
}

test "a drill sows the stubble again from the silos, and a combine comes back for that crop" {
  var world = with_one_field()
  first_crop = copy world.farm.crop
  run_until(edit world, later => later.plots[0].stage is :stubble(_))
  run_until(edit world, later => later.plots[0].stage is :sown(_))
  expect world.farm.crop == first_crop

  id = await_worker(edit world, 0)
  expect world.farm.machines[id].kind == :combine
  while world.drivers[id].job is :working(_, _) {
    expect world.growth[world.footprint(id).cell.index()].ripe_at <= world.now
    world.tick()
  }
}

test "a drill doesn't sow under a machine that's standing on the stubble" {
  var world = with_one_field()
  run_until(edit world, later => later.plots[0].stage is :stubble(_))
  (drill, standing) = (await_worker(edit world, 0), each(0, 6))
  cell = world.plots[0].field.cell(1, 10)
  drive_to(edit world, standing, Goal { cells: [cell] })

  for _ in 0..60 * ticks_per_second {
    if world.drivers[drill].job is :working(course, step) { work(edit world, drill, course, step) }
  }

  expect world.farm.crop_at(cell) == 0
  world.run(20)
  expect world.farm.crop_at(cell) > 0
}

fn with_twenty_fields() -> World {
  var world = World()
  for y in [0, 8, 28, 36] {
    for x in [0, 12, 24, 36, 48] {
      landscaping.add_field(edit world, Cell { x, y }, Cell { x: x + 9, y: y + 5 })
    }
  }

  world
}

test "on a farm with many fields, the newest is sown again like the rest" {
  set_time_limit(120s)
  var world = with_twenty_fields()
  run_until(edit world, later => later.plots[19].stage is :stubble(_))
  run_until(edit world, later => later.plots[19].stage is :sown(_))
}

test "no field gets a combine or a drill while one that has waited longer for it goes without" (
  waits: [u8; 20],
  is_ripe: [Bool; 20],
) {
  set_time_limit(120s)
  var world = World { ..with_twenty_fields(), now: 10_000 }
  for k, wait in waits {
    since = 5_000 - Int(wait)
    world.plots[k].stage = if is_ripe[k] { :sown(since) } else { :stubble(since) }
  }

  assign_fields(edit world)
  is_served = world.plots.map(plot => world.drivers.any(driver => driver.job.field() == plot.field))
  ripe = is_ripe.count(ready => ready)
  expect is_served.count(served => served) == min(ripe, 6) + min(20 - ripe, 2)
  for k in 0..20 {
    for other in 0..20 {
      if is_served[k] and is_ripe[other] == is_ripe[k] and waits[other] > waits[k] {
        expect is_served[other]
      }
    }
  }
}

test "two bare fields that need more seed than the farm has don't bring it to a standstill" {
  set_time_limit(120s)
  var world = World()
  for x in [0, 46] { add_stubble(edit world, at(x, 0), at(x + 29, 43)) }
  run_until(edit world, later => later.plots.any(plot => plot.stage is :sown(_)))
}

test "however much of the map is fields, each gets sown as long as the crops are brought in" {
  set_time_limit(600s)
  var rng = random.new(each(0..12)), world = World()

  // Two fields take up nearly all the room on each side of the yard, and others fill the gaps.
  (width, height) = if rng.below(2) == 0 { (29, 43) } else { (75, 16) }
  (dx, dy) = (width - rng.below(2), height - rng.below(2))
  add_stubble(edit world, at(0, 0), at(dx, dy))
  add_stubble(edit world, at(75, 43), at(75 - dx, 43 - dy))
  for _ in 0..rng.below(8) {
    draw_field(edit world, edit rng)
    reap(edit world, world.plots.size - 1)
  }

  // One drill alone could do it in this many seconds, with a minute to drive to each field.
  var is_sown = world.plots.map(_ => false)
  for _ in 0..40 + world.plots.sum(plot => 60 + plot.field.last_step() / 3) {
    world.run(1)
    for k, plot in copy world.plots {
      if plot.stage is not :sown(_) { continue }
      is_sown[k] = true
      reap(edit world, k)
    }

    if not is_sown.has(false) { break }
  }

  expect not is_sown.has(false)
}
