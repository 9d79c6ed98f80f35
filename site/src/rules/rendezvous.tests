import random
import ./drawn_farms { change_squads, drawn_farm }
import ./helpers { await_worker, fill_tank, run_until, with_wide_field }
import ./landscaping
import ./machine { tank_capacity }
import ./mowing { mowing_speed }
import ./squads
import ./world { ticks_per_second }

test "on a drawn farm with no carts, every forecast of a combine's stop comes true" (seed: u32) {
  set_time_limit(300s)
  var rng = random.new(seed)
  var world = World { ..drawn_farm(edit rng), carts_on_duty: 0 }

  // Only one field is worked, so that no traffic holds the combine up.
  world.plots.truncate(1)
  combine = await_worker(edit world, 0)
  fill_tank(edit world, combine, rng.below(tank_capacity / 2))

  var forecasts = List<(Int, Call?)>()
  while world.drivers[combine].job is :working(_, _) and world.drivers[combine].speed > 0 {
    forecasts.push((world.now, call_from(world, combine)))
    world.tick()
  }

  for (made_at, call) in forecasts {
    match (world.drivers[combine].job, call) {
      (:working(_, step), some(made)) => {
        expect made.stop == step
        expect (made_at + made.stops_in - world.now).abs() <= ticks_per_second / 4
      }
      (job, _) => expect call is none and job is not :working(_, _)
    }
  }
}

test "at every step of a harvest, a cart on the headland has a route to where it should line up" {
  set_time_limit(300s)
  var world = World { ..World(), carts_on_duty: 0 }
  width = each(10, 11, 12, 13, 14, 16, 25)
  landscaping.add_field(
    edit world,
    Cell { x: 1, y: 10 },
    Cell { x: width, y: 1 },
    squad_size: each(some(1), none),
  )
  combine = await_worker(edit world, 0)
  fill_tank(edit world, combine, 250 * each(0..=18))

  var goals = List<Goal>()
  while world.drivers[combine].speed > 0 and call_from(world, combine) is some(call) {
    goal = call.goal(world)

    // Cutting only opens more ways, so each goal is tried once, when it's first named.
    if not goals.has(goal) {
      headland = call.meeting.course.field.way_in()
      expect routes.Survey(world.farm, goal).route(world.farm, headland, :east, []) is not none
      goals.push(goal)
    }

    world.tick()
  }
}

test "each of a squad gets a cart of its own, on the cut side, and is unloaded as it moves" {
  set_time_limit(120s)
  var world = with_wide_field(6), unloaded = Set<MachineId>()
  while world.plots[0].stage is :sown(_) {
    world.tick()
    for cart in world.ids_of(:cart).filter(id => is_pouring(world, id)) {
      combine = world.drivers[cart].job.meeting()?.combine else panic("it has no meeting")
      expect world.footprint(cart).cell.y == world.footprint(combine).cell.y - 1
      if world.drivers[combine].speed == mowing_speed { unloaded.add(combine) }
    }

    // In the first pass, none has had to stop for its cart.
    if world.farm.crop_at(Cell { x: 73, y: 5 }) > 0 {
      expect world.drivers.all(driver => driver.full_for == 0)
    }
  }

  expect unloaded.size == 4
}

// Lets a squad work on until the one that's kept from having a cart is full, and returns where and
// when that is.
fn real_stop(take world: World, combine: MachineId) -> (Cell, Int)? {
  began = world.now
  while world.drivers[combine].job is :working(_, _) {
    if world.drivers[combine].full_for > 0 {
      return (world.footprint(combine).next, world.now - began)
    }

    world.carts_on_duty = 6
    if world.cart_serving(combine) is some(cart) { world.drivers[cart].stand_down() }
    world.tick()
  }

  none
}

test "each of a squad fills at the cell that's marked for it, and no sooner than forecast" (
  seed: u32,
) {
  set_time_limit(600s)
  var rng = random.new(seed)
  var world = drawn_farm(edit rng)
  world.plots.truncate(1)
  change_squads(edit world, edit rng)
  _ = await_worker(edit world, 0)
  world.run(rng.below(30))
  change_squads(edit world, edit rng)
  world.run(1)

  field = copy world.plots[0].field
  run_until(edit world, later => squads.on_the_way(later, field).is_empty())
  combine = rng.choice(squads.at_work(world, field))?.id else return
  if world.farm.machines[combine].kind != :combine { return }
  call = call_from(world, combine)
  real = real_stop(world, combine)
  expect call.map(made => made.meeting.course.cell_at(made.stop)) == real.map(stop => stop.0)
  if call is some(made) and real is some((_, ticks)) {
    expect made.stops_in <= ticks + ticks_per_second / 4
  }
}
