import ./grid { Cell }
import ./helpers { await_worker, fill_tank, whole_course, with_one_field }
import ./landscaping
import ./machine { tank_capacity }

test "a combine that no cart comes to stops just where it was forecast to" {
  var world = World { ..with_one_field(), carts_on_duty: 0 }
  id = await_worker(edit world, 0)
  course = whole_course(world.plots[0].field)
  stop =
    forecast.stopping_step(course, world.farm.crop, 0, tank_capacity) else panic("it won't stop")
  world.run(60)
  expect world.drivers[id].job == :working(course, stop) and world.drivers[id].speed == 0
}

test "a combine with just enough room for its field finishes it without a cart" {
  var world = World { ..World(), carts_on_duty: 0 }
  landscaping.add_field(edit world, Cell { x: 50, y: 16 }, Cell { x: 63, y: 22 })
  id = await_worker(edit world, 0)
  fill_tank(edit world, id, tank_capacity - world.farm.tally().standing)
  world.run(40)
  expect world.plots[0].stage is :stubble(_)
}
