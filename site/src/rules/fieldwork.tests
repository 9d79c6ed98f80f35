import ./grid { Heading }
import ./helpers { await_worker, with_one_field }

test "a combine drives out to a ripe field, and cuts all of it in alternating rows" {
  var world = with_one_field(), headings = List<Heading>()
  id = await_worker(edit world, 0)
  while world.drivers[id].job is :working(course, step) {
    if course.field.offset_at(step) == 5 and headings.size == course.row_at(step) {
      headings.push(world.footprint(id).heading())
    }

    world.tick()
  }

  expect headings == [:east, :west, :east, :west, :east, :west]
  expect world.farm.tally().standing == 0
  expect world.plots[0].stage is :stubble(_)
}
