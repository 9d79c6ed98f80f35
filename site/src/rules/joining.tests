import random
import ./drawn_farms { change_squads, drawn_farm, meddle }
import ./machine { MachineId }
import ./onlooker { Onlooker }
import ./world { ticks_per_second }
import ./yard

// The latest pass in which anything has been cut, or -1.
fn pass_under_way(world: World, field: Field) -> Int {
  var latest = -1
  for driver in world.drivers {
    if driver.job is :working(course, step) and course.field == field {
      pass = field.pass_at(step)
      is_begun = course.is_in_row(field.first_step_of(pass) + 1)
        and world.farm.crop_at(course.cell_at(field.first_step_of(pass) + 1)) == 0
      latest = max(latest, if is_begun { pass } else { pass - 1 })
    }
  }

  latest
}

// A combine that's on its way doesn't drive into a mate that's at work, or the reverse.
fn expect_clear_of_mates(world: World, id: MachineId, field: Field) {
  for mate, driver in world.drivers {
    if driver.job is :working(course, _) and course.field == field {
      expect world.footprint(mate).cell != world.footprint(id).cell
    }
  }
}

test "wherever the gates are, a latecomer is in the first pass that starts after it has arrived" (
  seed: u32,
) {
  set_time_limit(900s)
  var rng = random.new(seed), due_in = List<Int?>.filled(yard.combine_count, none)
  var watch = Onlooker { world: World { ..drawn_farm(edit rng), carts_on_duty: 6 } }
  watch.world.plots.truncate(2)
  for hedge in watch.world.farm.cells_of(:hedge) {
    if rng.below(10) == 0 { watch.world.farm.set_ground(hedge, :gate) }
  }

  for tick in 0..100 * ticks_per_second {
    if tick % (25 * ticks_per_second) == 0 {
      change_squads(edit watch.world, edit rng)
      meddle(edit watch.world, edit rng)

      // One that this has freed may be sent somewhere else at once.
      for id in 0..yard.combine_count {
        if watch.world.drivers[id].job == :idle { due_in[id] = none }
      }
    }

    watch.tick()
    world = watch.world
    for id in 0..yard.combine_count {
      if world.drivers[id].job is :to_field(posting) {
        expect_clear_of_mates(world, id, posting.field)
        if due_in[id] is none and posting.field.area.surrounds(world.footprint(id).cell) {
          due_in[id] = pass_under_way(world, posting.field) + 1
        }
      } else if due_in[id].take() is some(pass) and world.drivers[id].job is :working(course, _) {
        expect course.first_pass <= pass
      }
    }
  }
}

test "wherever a field is, combines that leave the yard together start it together" (seed: u32) {
  set_time_limit(600s)
  var rng = random.new(seed)
  var watch = Onlooker { world: World { ..drawn_farm(edit rng), carts_on_duty: 0 } }
  watch.world.plots.truncate(1)
  field = copy watch.world.plots[0].field
  watch.world.plots[0].squad_size = field.squad_limit()
  watch.run_until(
    world => List
      .filled_by(field.squad_limit(), row => field.cell(row, 0))
      .all(cell => world.farm.crop_at(cell) == 0)
  )

  rows = watch.rows_cut(field)[..field.squad_limit()]
  expect Set.of(rows.map(row => row.0)).size == rows.size and rows.all(row => row.1 == 1)
  expect watch.cuts.all(cut => (cut.gap else 0) <= 8_000)
}
