import ./fieldwork
import ./helpers { as_page_opens, at, cleared_farm, fill_tank }
import ./landscaping
import ./onlooker { Onlooker }
import ./rendezvous

fn squad_of(world: World, field: Field) -> List<MachineId> {
  world.ids_of(:combine).filter(id => world.drivers[id].job.field() == field)
}

fn count_cutting(world: World, field: Field) -> Int {
  squad_of(world, field).count(id => world.farm.crop_at(world.footprint(id).cell) > 0)
}

test deal {
  [0], 0, 3       => [[0, 1, 2]]
  [0, 0, 0], 0, 7 => [[0, 3, 6], [1, 4], [2, 5]]
  [2, 3], 4, 9    => [[4, 5, 7], [6, 8]]
  [1, 1], 4, 5    => [[4], []]
}

// Combine 5 is at work in the top right field, which has just been given a squad of 3.
fn with_squad_of_three() -> (Onlooker, Field) {
  var world = as_page_opens()
  for _ in 0..2 { landscaping.change_squad(edit world, at(60, 10)) }
  (Onlooker { world }, world.plots[2].field)
}

test "parked combines join a harvest that's under way, and aren't called away to another" {
  set_time_limit(120s)
  (begun, field) = with_squad_of_three()
  var watch = begun
  watch.run(2)
  for _ in 2..70 {
    expect squad_of(watch.world, field) == [2, 3, 4]
    watch.run(1)
  }

  expect watch.world.plots[3].stage.waits_from() == 150 * world.ticks_per_second
  expect watch.cuts.filter_map(cut => cut.gap).count(gap => gap > 8_000) == 0
  expect count_cutting(watch.world, field) == 3
}

test "surplus combines leave at the ends of their rows, and the leader cuts all the rest" {
  set_time_limit(120s)
  (begun, field) = with_squad_of_three()
  var watch = begun
  watch.run(each(2, 35))
  watch.run_until(world => count_cutting(world, field) == 3)
  pass = at_work(watch.world, field)
  expect pass[0].id == 4
  landscaping.change_squad(edit watch.world, at(60, 10))
  tapped_at = watch.world.now
  watch.run_until(world => world.plots[2].stage is :stubble(_))
  expect field.crop_cells().all(cell => watch.world.farm.crop_at(cell) == 0)

  // The two followers each finish the row that they were in, and cut no other.
  late = watch.cuts.filter(cut => cut.tick >= tapped_at and field.area.has(cut.cell))
  for follower in pass[1..] {
    y = field.cell(follower.row, 0).y
    expect late.all(cut => (cut.combine == follower.id) == (cut.cell.y == y))
  }

  expect pass[2].row < field.row_count - 1
}

test "squads are filled in the order that fields have waited, and grow when combines are freed" {
  set_time_limit(120s)
  var watch = Onlooker { world: cleared_farm() }
  landscaping.add_field(edit watch.world, at(0, 0), at(75, 16))
  landscaping.add_field(edit watch.world, at(75, 43), at(0, 28))
  (first, second) = (copy watch.world.plots[0].field, copy watch.world.plots[1].field)
  watch.run(7)
  expect (squad_of(watch.world, first).size, squad_of(watch.world, second).size) == (4, 2)

  watch.run_until(world => squad_of(world, first).any(id => rendezvous.is_unloading(world, id)))
  landscaping.remove_field(edit watch.world, at(10, 10))
  tally = watch.world.farm.tally()
  expect tally.standing + tally.in_tanks + tally.in_carts + tally.in_silos == 360_000
  watch.run_until(world => count_cutting(world, second) == 4)
  watch.run_until(world => world.plots[0].stage is :stubble(_))
}

test "every ripe field gets one combine before any gets a second" {
  var world = World()
  for y in [0, 8, 28, 36] { landscaping.add_field(edit world, at(0, y), at(27, y + 7)) }
  world.run(7)
  expect world.plots.map(plot => squad_of(world, plot.field).size) == [3, 1, 1, 1]
}

test "the nearest combines fill a squad" {
  var world = World()
  (corner, opposite, nearest) =
    each((at(48, 18), at(70, 26), [3, 4, 5]), (at(27, 18), at(5, 26), [0, 1, 2]))
  landscaping.add_field(edit world, corner, opposite)
  world.run(7)
  expect squad_of(world, world.plots[0].field) == nearest
}

test "a surplus combine that's on its way is free at once, and none is sent without a row to take" {
  var watch = Onlooker { world: World() }
  landscaping.add_field(edit watch.world, at(0, 0), at(75, 5))
  field = copy watch.world.plots[0].field
  watch.run(7)
  expect squad_of(watch.world, field).size == 2
  landscaping.change_squad(edit watch.world, at(10, 2))
  expect squad_of(watch.world, field).size == 1

  // The other row is the leader's by the time that anyone could join a pass.
  watch.run_until(world => count_cutting(world, field) == 1)
  watch.run(5)
  landscaping.change_squad(edit watch.world, at(10, 2))
  watch.run(5)
  expect squad_of(watch.world, field).size == 1
}

test "a squad's field gets one drill, once its last row is cut" {
  set_time_limit(120s)
  var world = World()
  landscaping.add_field(edit world, at(48, 16), at(75, 25))
  field = copy world.plots[0].field
  var most = 0
  for _ in 0..200 {
    world.run(1)
    drills = world.ids_of(:drill).count(id => world.drivers[id].job.field() == field)
    if drills > 0 and most == 0 { expect world.farm.tally().standing == 0 }
    most = max(most, drills)
  }

  expect most == 1
}

test "when a squad loses one, it's the hindmost that goes" {
  set_time_limit(120s)
  (begun, field) = with_squad_of_three()
  var watch = begun
  watch.run_until(world => count_cutting(world, field) == 3)
  pass = at_work(watch.world, field)

  // From 3 it takes two taps to get to 2.
  for _ in 0..2 { landscaping.change_squad(edit watch.world, at(60, 10)) }
  watch.run_until(world => squad_of(world, field).size < 3)
  expect squad_of(watch.world, field) == [pass[0].id, pass[1].id].sorted()
}

// Fills a combine's tank so that the rest of its row will leave it with just some room to spare.
fn top_up(edit world: World, field: Field, place: Place, spare: Int) {
  left = List.filled_by(field.length, column => world.farm.crop_at(field.cell(place.row, column)))
  fill_tank(edit world, place.id, world.farm.machines[place.id].room() - left.sum() - spare)
}

test "a squad with just enough room for its rows finishes them without a cart" {
  var watch = Onlooker { world: World { ..World(), carts_on_duty: 0 } }
  landscaping.add_field(edit watch.world, at(50, 16), at(73, 22))
  field = copy watch.world.plots[0].field
  watch.run_until(world => at_work(world, field).size == 3)
  for place in at_work(watch.world, field) { top_up(edit watch.world, field, place, 0) }
  watch.run(40)
  expect watch.world.plots[0].stage is :stubble(_)
}

test "one that has no room to turn still leaves, if its squad grows again as it ends its row" {
  set_time_limit(120s)
  var watch = Onlooker { world: World { ..World(), carts_on_duty: 0 } }
  landscaping.add_field(edit watch.world, at(50, 16), at(65, 25))
  field = copy watch.world.plots[0].field
  watch.run_until(world => at_work(world, field).size == 2)
  follower = at_work(watch.world, field)[1]
  top_up(edit watch.world, field, follower, 100)
  landscaping.change_squad(edit watch.world, at(55, 20))
  watch.run_until(world => world.footprint(follower.id).next == field.cell(1, field.length))
  landscaping.change_squad(edit watch.world, at(55, 20))
  watch.run(10)
  expect watch.world.drivers[follower.id].job == :to_silos
}

test "a leader that has no room to turn carries on, if the one who was to cut the rest is let go" {
  set_time_limit(120s)
  var world = World { ..World(), carts_on_duty: 0 }
  landscaping.add_field(edit world, at(0, 0), at(15, 5))
  field = copy world.plots[0].field
  helpers.run_until(edit world, later => at_work(later, field).size == 1)
  leader = at_work(world, field)[0]
  top_up(edit world, field, leader, each(0, 100, 300))
  while world.drivers[leader.id].job is :working(course, step) and step <= field.length {
    fieldwork.work(edit world, leader.id, course, step)
    world.now += 1
  }

  landscaping.change_squad(edit world, at(5, 2))
  var watch = Onlooker { world }
  watch.run(10)
  expect watch.world.drivers[leader.id].full_for > 0
  watch.world.carts_on_duty = 1
  watch.run_until(later => later.plots[0].stage is :stubble(_))
  expect watch.world.farm.tally().standing == 0
}
