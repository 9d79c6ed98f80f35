import ./driver { Posting }
import ./fieldwork
import ./helpers { await_worker, drive_to, run_until, with_wide_field }
import ./joining
import ./landscaping
import ./mowing
import ./onlooker { Onlooker }
import ./routes { Goal }
import ./world { ticks_per_second }

test "four combines cut the wide field in staggered passes, in half the time that one takes" {
  set_time_limit(120s)
  var watch = Onlooker { world: with_wide_field(6) }
  field = copy watch.world.plots[0].field
  expect watch.world.farm.tally().standing == 178_401
  watch.run_until(world => world.plots[0].stage is :stubble(_))

  rows = watch.rows_cut(field)
  squad = rows[..4].map(row => row.0)
  expect Set.of(squad).size == 4 and rows.map(row => row.0) == squad + squad + squad + squad[..1]
  expect rows.map(row => row.1) == [1, 1, 1, 1, -1, -1, -1, -1, 1, 1, 1, 1, -1]
  expect watch.cuts.size == 936 and watch.cuts[0].cell == Cell { x: 2, y: 2 }
  expect watch.cuts[935].tick - watch.cuts[0].tick < 400 * ticks_per_second

  // No tank fills in the first 35 cells of the leader's row.
  early = watch.cuts.filter(cut => cut.cell.y <= 5 and cut.cell.x + 5 * (cut.cell.y - 2) < 37)
  for cut in early.filter(its => its.combine != squad[0]) {
    expect cut.gap is some(gap) and 4_000 <= gap <= 8_000
  }
}

test "with no carts, the leader stops when it's full, and its squad stands until there's a cart" {
  set_time_limit(120s)
  var watch = Onlooker { world: with_wide_field(0) }
  watch.run(90)
  leader = watch.cuts[0].combine
  expect watch.cuts.filter(cut => cut.combine == leader).map(cut => cut.cell)
    == Cell { x: 2, y: 2 }.line_to(Cell { x: 43, y: 2 })
  expect watch.world.farm.machines[leader].grain == 8_896
  expect watch.world.ids_of(:combine).count(id => must_wait(watch.world, id)) == 3

  before = copy watch.world.farm
  watch.run(60)
  expect watch.world.farm == before

  // One cart is enough, and it starts with the leader.
  watch.world.carts_on_duty = 1
  watch.run_until(world => world.farm.tally().in_carts > 0)
  expect watch.world.farm.machines[leader].grain < 8_896
  watch.run_until(world => world.plots[0].stage is :stubble(_))
  expect watch.cuts.size == 936
}

test "a squad that comes to crop which was sown late waits for it to ripen" {
  set_time_limit(120s)
  var watch = Onlooker { world: World { ..World(), carts_on_duty: 6 } }
  landscaping.add_field(edit watch.world, Cell { x: 0, y: 9 }, Cell { x: 75, y: 16 })
  watch.run_until(world => world.plots[0].stage is :stubble(_))
  watch.run_until(world => world.plots[0].stage is :sown(_))

  // The onlooker would object if it didn't.
  watch.run_until(
    world => world.drivers.any(
      driver => driver.job is :working(course, step) and not mowing.is_ripe(world, course, step)
    )
  )
  watch.run_until(world => world.plots[0].stage is :stubble(_))
  expect watch.cuts.size == 2 * 4 * 72
}

test "a leader doesn't wait forever for a newcomer that's stuck behind it" {
  var world = World()
  landscaping.add_field(edit world, Cell { x: 50, y: 16 }, Cell { x: 65, y: 21 }, squad_size: 1)
  (leader, field) = (await_worker(edit world, 0), copy world.plots[0].field)
  run_until(edit world, later => later.footprint(leader).next == field.cell(0, field.length))

  // The newcomer is due in this pass, and has somehow come to be following the leader's row.
  drive_to(edit world, 0, Goal { cells: [field.cell(0, 5)], heading: :east })
  world.plots[0].squad_size = 2
  goal = joining.goal(world, field, 0)
  edit driver = world.drivers[0]
  (driver.job, driver.goal) = (:to_field(Posting { field }), goal)
  driver.route = List.filled(field.length - 5, field.along)

  var watch = Onlooker { world }
  watch.run(1)
  expect is_held_up(watch.world, leader)
  watch.run(10)
  expect watch.cuts.any(cut => cut.combine == leader and cut.cell.y == 19)
}

test "a leader waits at the first turn for those that were sent with it, however late they are" {
  set_time_limit(120s)
  var world = World()
  landscaping.add_field(edit world, Cell { x: 0, y: 0 }, Cell { x: 21, y: 9 })
  field = copy world.plots[0].field
  run_until(edit world, later => squads.head_count(later, field) == 3)

  // Only the nearest gets to move, until it has cut its row. The others then set off nose to tail.
  leader = squads.on_the_way(world, field)[0].id
  while world.farm.crop_at(field.cell(0, field.length - 1)) > 0 {
    match world.drivers[leader].job {
      :to_field(posting) => fieldwork.drive_to_field(edit world, leader, posting)
      :working(course, step) => fieldwork.work(edit world, leader, course, step)
      else => panic("it has lost its field")
    }

    world.now += 1
  }

  var watch = Onlooker { world }
  watch.run_until(later => later.plots[0].stage is :stubble(_))
  rows = [1, 2, 3].map(row => watch.cuts.first_where(cut => cut.cell.y == 2 + row)?.forward)
  expect rows == [some(1), some(1), some(-1)]
}
