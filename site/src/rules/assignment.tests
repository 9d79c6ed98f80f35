import ./grid { Cell }
import ./helpers { gates_of, run_until, with_one_field }
import ./landscaping

test "no combine sets out for a field until it has a gate" {
  var world = with_one_field()
  gates = gates_of(world, 0)
  landscaping.change_ground(edit world, gates, :toggle_gate)
  world.run(15)
  expect world.drivers.all(driver => driver.job.field() is none)

  landscaping.change_ground(edit world, gates, :toggle_gate)
  world.run(2)
  expect world.drivers.count(driver => driver.job.field() is not none) == 1
}

fn with_twenty_fields() -> World {
  var world = World()
  for y in [0, 8, 28, 36] {
    for x in [0, 12, 24, 36, 48] {
      landscaping.add_field(edit world, Cell { x, y }, Cell { x: x + 9, y: y + 5 })
    }
  }

  world
}

test "on a farm with many fields, the newest is sown again like the rest" {
  set_time_limit(120s)
  var world = with_twenty_fields()
  run_until(edit world, later => later.plots[19].stage is :stubble(_))
  run_until(edit world, later => later.plots[19].stage is :sown(_))
}

test "no field gets a combine or a drill while one that has waited longer for it goes without" (
  waits: [u8; 20],
  is_ripe: [Bool; 20],
) {
  set_time_limit(120s)
  var world = World { ..with_twenty_fields(), now: 10_000 }
  for k, wait in waits {
    since = 5_000 - Int(wait)
    world.plots[k].stage = if is_ripe[k] { :sown(since) } else { :stubble(since) }
  }

  assign_fields(edit world)
  is_served = world.plots.map(plot => world.drivers.any(driver => driver.job.field() == plot.field))
  ripe = is_ripe.count(ready => ready)
  expect is_served.count(served => served) == min(ripe, 6) + min(20 - ripe, 2)
  for k in 0..20 {
    for other in 0..20 {
      if is_served[k] and is_ripe[other] == is_ripe[k] and waits[other] > waits[k] {
        expect is_served[other]
      }
    }
  }
}
