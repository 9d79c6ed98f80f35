import random
import ./drawn_farms { drawn_farm }
import ./helpers { await_worker, fill_tank }
import ./landscaping
import ./machine { tank_capacity }
import ./world { ticks_per_second }

test "on a drawn farm with no carts, every forecast of a combine's stop comes true" (seed: u32) {
  set_time_limit(300s)
  var rng = random.new(seed)
  var world = World { ..drawn_farm(edit rng), carts_on_duty: 0 }

  // Only one field is worked, so that no traffic holds the combine up.
  world.plots.truncate(1)
  combine = await_worker(edit world, 0)
  fill_tank(edit world, combine, rng.below(tank_capacity / 2))

  var forecasts = List<(Int, Call?)>()
  while world.drivers[combine].job is :working(_, _) and world.drivers[combine].speed > 0 {
    forecasts.push((world.now, call_from(world, combine)))
    world.tick()
  }

  for (made_at, call) in forecasts {
    match (world.drivers[combine].job, call) {
      (:working(_, step), some(made)) => {
        expect made.stop == step
        expect (made_at + made.stops_in - world.now).abs() <= ticks_per_second / 4
      }
      (job, _) => expect call is none and job is not :working(_, _)
    }
  }
}

test "at every step of a harvest, a cart on the headland has a route to where it should line up" {
  set_time_limit(300s)
  var world = World { ..World(), carts_on_duty: 0 }
  width = each(10, 11, 12, 13, 14, 16, 25)
  landscaping.add_field(edit world, Cell { x: 1, y: 10 }, Cell { x: width, y: 1 }, squad_size: 1)
  combine = await_worker(edit world, 0)
  fill_tank(edit world, combine, 250 * each(0..=18))

  var goals = List<Goal>()
  while world.drivers[combine].speed > 0 and call_from(world, combine) is some(call) {
    goal = call.goal(world)

    // Cutting only opens more ways, so each goal is tried once, when it's first named.
    if not goals.has(goal) {
      headland = call.meeting.course.field.cell_at(0)
      expect routes.Survey(world.farm, goal).route(world.farm, headland, :east, []) is not none
      goals.push(goal)
    }

    world.tick()
  }
}
