import ./helpers { await_worker, drive_to, run_until, with_one_field }
import ./routes { Goal }

test "a drill sows the stubble again from the silos, and a combine comes back for that crop" {
  var world = with_one_field()
  first_crop = copy world.farm.crop
  run_until(edit world, later => later.plots[0].stage is :stubble(_))
  run_until(edit world, later => later.plots[0].stage is :sown(_))
  expect world.farm.crop == first_crop

  id = await_worker(edit world, 0)
  expect world.farm.machines[id].kind == :combine
  while world.drivers[id].job is :working(_, _) {
    expect world.growth[world.footprint(id).cell.index()].ripe_at <= world.now
    world.tick()
  }
}

test "a drill doesn't sow under a machine that's standing on the stubble" {
  var world = with_one_field()
  run_until(edit world, later => later.plots[0].stage is :stubble(_))
  (drill, standing) = (await_worker(edit world, 0), each(0, 6))
  cell = world.plots[0].field.cell(1, 10)
  drive_to(edit world, standing, Goal { cells: [cell] })

  for _ in 0..60 * ticks_per_second {
    if world.drivers[drill].job is :working(course, step) {
      fieldwork.work(edit world, drill, course, step)
    }
  }

  expect world.farm.crop_at(cell) == 0
  world.run(20)
  expect world.farm.crop_at(cell) > 0
}
