import random { Rng }
import ./drawn_farms { any_cell, change_squads, draw_west_field, drawn_farm, meddle }
import ./helpers {
  add_stubble, as_page_opens, at, cart, drive_to, gates_of, inside, run_until, with_one_field,
}
import ./land { Land }
import ./onlooker { Onlooker }
import ./routes { Goal }
import ./world { ticks_per_second }
import ./squads
import ./home_farm
import ./traffic

// Returns the world as it was.
fn clear_field(edit world: World, tapped: Cell) -> World {
  before = copy world
  landscaping.remove_field(edit world, tapped)
  expect world.plots.size == before.plots.size - 1
  before
}

fn clear_line(edit world: World, from: Cell, to: Cell) -> World {
  before = copy world
  landscaping.change_ground(edit world, from.line_to(to), :clear)
  expect world.farm.ground != before.farm.ground
  before
}

fn crop_in(world: World, plot: Int) -> List<Int> {
  world.plots[plot].field.area.cells().map(cell => world.farm.crop_at(cell))
}

fn plot_around(world: World, cell: Cell) -> Int {
  world.plots.find_where(plot => plot.field.area.surrounds(cell)) else panic("there's no field")
}

// The tick at which a machine first sets off for a field.
fn sets_off_at(take world: World, plot: Int) -> Int {
  run_until(edit world, later => squads.head_count(later, later.plots[plot].field) > 0)
  world.now
}

test "a green field comes back with its gates and its crop, and gets a combine when it would have" {
  var world = as_page_opens()
  before = clear_field(edit world, at(8, 32))
  expect before.farm.tally().standing - world.farm.tally().standing == 24_367

  undo_clear(edit world, before)
  expect world.farm == before.farm and world.plots == before.plots
  expect gates_of(world, 3) == [at(12, 24), at(14, 36)]
  expect sets_off_at(world, 3) == sets_off_at(before, 3)
  expect 49 <= (sets_off_at(world, 3) - world.now) / ticks_per_second <= 51
}

test "a half-cut field comes back as it stood, with its squad, and is cut and sown again" {
  set_time_limit(120s)
  var world = as_page_opens()
  for _ in 0..2 { landscaping.change_squad(edit world, at(10, 10)) }
  before = clear_field(edit world, at(10, 10))
  world.run(30)
  meanwhile = copy world
  undo_clear(edit world, before)
  expect Land.of(world) == Land.of(before) and world.plots[0].squad_size == 3
  expect crop_in(world, 0) == crop_in(before, 0)
  standing = world.plots[0].field.area.cells().filter(cell => world.farm.crop_at(cell) > 0)
  expect standing.count(cell => 5 <= cell.y <= 10) == 6 * 20
  expect standing.has(at(4, 11)) and not standing.has(at(23, 11)) and standing.last()?.y == 11

  // Time doesn't go back, for the machines or for the other fields.
  expect world.now == meanwhile.now and world.farm.machines == meanwhile.farm.machines
  expect world.plots[1..] == meanwhile.plots
  for plot in 1..6 { expect crop_in(world, plot) == crop_in(meanwhile, plot - 1) }

  run_until(edit world, later => later.plots[0].stage is :stubble(_))
  expect crop_in(world, 0).sum() == 0
  run_until(edit world, later => later.plots[0].stage is :sown(_))
  expect crop_in(world, 0) == crop_in(home_farm.new(), 0)
}

test "fields that were finished while another was cleared are still stubble after the undo" {
  set_time_limit(120s)
  var world = as_page_opens(), never_cleared = as_page_opens()
  finished = [at(30, 35), at(38, 8)].map(cell => plot_around(world, cell))
  before = clear_field(edit world, at(49, 35))
  world.run(90)
  standing = world.farm.tally().standing
  undo_clear(edit world, before)
  expect world.farm.tally().standing - standing == 18_248
  for plot in finished {
    expect before.plots[plot].stage is :sown(_) and world.plots[plot].stage is :stubble(_)
  }

  for _ in 0..25 * ticks_per_second {
    world.tick()
    sent_to = world.ids_of(:combine).filter_map(id => world.drivers[id].job.field())
    expect not finished.any(plot => sent_to.has(world.plots[plot].field))
  }

  expect crop_in(world, finished[0]).sum() == 2_047
  never_cleared.run(90 + 25)
  expect world.farm.tally().standing == 43_343 and never_cleared.farm.tally().standing == 43_343
}

test "tracks, gates and trees come back where they were" {
  var world = as_page_opens()
  (from, to) = each((at(6, 19), at(6, 17)), (at(50, 24), at(56, 24)))
  before = clear_line(edit world, from, to)
  undo_clear(edit world, before)
  expect world.farm == before.farm and world.plots == before.plots
}

test "a field that shares a hedge comes back with no gate added or moved, and is still the older" {
  var world = as_page_opens()
  landscaping.add_field(edit world, at(58, 25), at(73, 31))
  landscaping.add_field(edit world, at(58, 31), at(73, 37))
  before = clear_field(edit world, at(65, 28))
  undo_clear(edit world, before)
  expect gates_of(world, 6) == [at(60, 25), at(59, 31)] and gates_of(world, 7) == [at(59, 31)]
  expect Land.of(world) == Land.of(before)
}

fn expect_refusal(edit world: World, before: World, refusal: Refusal) {
  untouched = copy world
  undo_clear(edit world, before) catch given {
    expect given == refusal and world == untouched
    return
  }

  expect false
}

test "an undo waits for a cart that's where the crop was, or for any machine where the hedge was" {
  var world = with_one_field()
  before = clear_field(edit world, at(60, 20))
  (id, cell) = each((cart, at(60, 20)), (cart, at(50, 22)), (0, at(50, 22)), (12, at(50, 22)))
  drive_to(edit world, id, Goal { cells: [cell] })
  expect_refusal(edit world, before, :machine_in_the_way)

  world.run(15)
  undo_clear(edit world, before)
  expect world.farm.ground == before.farm.ground and world.farm.crop == before.farm.crop
}

test "a tree doesn't come back under a machine, but a track does" {
  var world = as_page_opens()
  with_trees = clear_line(edit world, at(50, 24), at(56, 24))
  drive_to(edit world, 11, Goal { cells: [at(53, 24)] })
  expect_refusal(edit world, with_trees, :machine_in_the_way)

  with_track = clear_line(edit world, at(50, 21), at(55, 21))
  drive_to(edit world, 11, Goal { cells: [at(53, 21)] })
  undo_clear(edit world, with_track)
  expect Land.of(world) == Land.of(with_track)
}

test "a driver whose way is shut by what comes back goes round" {
  var world = with_one_field()
  before = clear_field(edit world, at(60, 20))
  traffic.send_to(edit world, cart, :parking, Goal { cells: [at(75, 20)] })
  straight = world.drivers[cart].route.size
  undo_clear(edit world, before)
  expect world.drivers[cart].route.size > straight
}

test "an undo is refused while the silos can't cover the crop, and not once they just can" {
  var world = with_one_field()
  before = clear_field(edit world, at(60, 20))
  world.farm.sow(at(0, 0), world.farm.silos - before.farm.tally().standing)
  world.farm.sow(at(1, 0), 1)
  expect_refusal(edit world, before, :too_little_grain)

  world.farm.uproot(at(1, 0))
  undo_clear(edit world, before)
  expect world.farm.silos == 0 and crop_in(world, 0) == crop_in(before, 0)
}

test "a part-sown field comes back so, and a drill sows just the rest" {
  set_time_limit(120s)
  var world = as_page_opens()
  world.run(130)
  before = clear_field(edit world, at(30, 35))
  sown = before.plots[4].field.crop_cells().filter(cell => before.farm.crop_at(cell) > 0)
  expect 50 <= sown.size <= 65
  world.run(20)
  undo_clear(edit world, before)
  expect crop_in(world, 4) == crop_in(before, 4)

  run_until(edit world, later => later.plots[4].stage is :sown(_))
  expect crop_in(world, 4) == crop_in(home_farm.new(), 4)
  expect crop_in(world, 4).count(grain => grain > 0) == 171
  expect sown.all(cell => world.growth[cell.index()] == before.growth[cell.index()])
}

// The two need more seed than the farm has. A drill has sown most of the first, so that the silos
// couldn't cover the second.
fn with_two_huge_fields() -> World {
  var world = World { ..World(), carts_on_duty: 6 }
  for x in [0, 46] { add_stubble(edit world, at(x, 0), at(x + 29, 43)) }
  seed = crop.seed_for(world.plots[1].field)
  run_until(edit world, later => later.farm.silos < seed - 5_000)
  world
}

test "a part-sown field keeps a drill off another that would need its grain, even while it's shut" {
  set_time_limit(240s)
  var world = with_two_huge_fields()
  before = clear_field(edit world, at(10, 10))
  undo_clear(edit world, before)
  gates = gates_of(world, 0)
  landscaping.change_ground(edit world, gates, :toggle_gate)
  world.run(10)
  landscaping.change_ground(edit world, gates, :toggle_gate)
  run_until(edit world, later => later.plots[0].stage is :sown(_))
  expect crop_in(world, 0).sum() == crop.seed_for(world.plots[0].field)
  expect crop_in(world, 1).sum() == 0
}

test "a part-sown field is cut if another has started on its seed, and both are then sown" {
  set_time_limit(240s)
  var world = with_two_huge_fields()
  before = clear_field(edit world, at(10, 10))
  run_until(edit world, later => later.farm.tally().standing > 1_000)
  run_until(edit world, later => not later.farm.machines.any(its => its.footprint.tail.x < 30))
  undo_clear(edit world, before)
  expect crop_in(world, 0) == crop_in(before, 0)

  run_until(edit world, later => crop_in(later, 0).sum() == 0)
  run_until(edit world, later => later.plots[1].stage is :sown(_))
  expect crop_in(world, 1).sum() == crop.seed_for(world.plots[1].field)
  run_until(edit world, later => later.plots[1].stage is :stubble(_))
  run_until(edit world, later => later.plots[0].stage is :sown(_))
  expect crop_in(world, 0).sum() == crop.seed_for(world.plots[0].field)
}

test "a combine or a drill that the crop comes back under drives out, and leaves the crop alone" {
  var world = World { ..with_one_field(), carts_on_duty: 0 }
  before = clear_field(edit world, at(60, 20))
  (id, cell) = (each(0, 12), each(at(55, 18), at(54, 20), at(61, 21), at(71, 23)))
  drive_to(edit world, id, Goal { cells: [cell] })
  undo_clear(edit world, before)
  expect world.farm.crop == before.farm.crop

  // The crop isn't ripe until then, so no other machine comes.
  world.run(4)
  expect world.farm.is_open(world.footprint(id).next)
  run_until(edit world, later => later.farm.is_open(later.footprint(id).tail))
  expect world.farm.crop == before.farm.crop and world.farm.machines[id].grain == 0
}

test "a field that's cleared under its combine comes back at once, and is cut and sown again" {
  set_time_limit(240s)
  var world = as_page_opens()
  before = clear_field(edit world, at(10, 10))
  undo_clear(edit world, before)
  expect world.farm == before.farm and world.drivers[0].job == :leaving_crop

  // The row beside it is bare, so it needn't go far.
  world.run(2)
  expect world.drivers[0].job != :leaving_crop and crop_in(world, 0) == crop_in(before, 0)
  run_until(edit world, later => later.plots[0].stage is :stubble(_))
  expect crop_in(world, 0).sum() == 0
  run_until(edit world, later => later.plots[0].stage is :sown(_))
  expect crop_in(world, 0) == crop_in(home_farm.new(), 0)
}

// Clears a field, and undoes that some moments later, or as soon after as it's allowed.
fn slip_and_undo(edit watch: Onlooker, edit rng: Rng, plot: Int = 0) {
  before = clear_field(edit watch.world, inside(watch.world.plots[plot]))
  for _ in 0..rng.below(2) * rng.below(8 * ticks_per_second) { watch.tick() }
  loop {
    watch.undo_clear(before) catch refusal {
      expect refusal == :machine_in_the_way
      expect before.now < watch.world.now < before.now + 60 * ticks_per_second
      watch.tick()
      continue
    }

    expect Land.of(watch.world) == Land.of(before)
    expect crop_in(watch.world, plot) == crop_in(before, plot)
    return
  }
}

// The field has gates here and there.
fn with_any_field(edit rng: Rng) -> World {
  var world = World { ..World(), carts_on_duty: 1 + rng.below(2) * rng.below(6) }
  draw_west_field(edit world, edit rng)
  hedges = world.farm.cells_of(:hedge)
  for _ in 0..rng.below(4) { world.farm.set_ground(hedges[rng.below(hedges.size)], :gate) }
  world
}

fn expect_cut_and_sown_despite_slips(seed: Int) {
  var rng = random.new(seed)
  var watch = Onlooker { world: with_any_field(edit rng) }
  whole_crop = copy watch.world.farm.crop
  for is_harvest in [true, false] {
    var slips = 1 + rng.below(4)
    deadline = watch.world.now + 1_800 * ticks_per_second
    while (watch.world.plots[0].stage is :sown(_)) == is_harvest {
      expect watch.world.now < deadline
      watch.tick()
      is_at_work = watch.world.drivers.any(driver => driver.job is :working(_, _))
      if slips > 0 and is_at_work and rng.below(20 * ticks_per_second) == 0 {
        if rng.below(2) == 0 { change_squads(edit watch.world, edit rng) }
        slip_and_undo(edit watch, edit rng)
        slips -= 1
      }
    }

    expect watch.cuts.size == whole_crop.count(grain => grain > 0)
    expect if is_harvest {
      watch.world.farm.tally().standing == 0
    } else {
      watch.world.farm.crop == whole_crop
    }
  }
}

test "whenever and however often a field is brought back, it's all cut, and then all sown once" (
  seed: u32,
) {
  set_time_limit(1800s)
  expect_cut_and_sown_despite_slips(seed)
}

test "mates that come over bare rows to join don't end up in each other's way" {
  set_time_limit(120s)
  expect_cut_and_sown_despite_slips(each(5, 1_014, 1_724, 3_520, 4_149))
}

test "on a drawn farm, every field is still cut and sown again after many slips" {
  set_time_limit(900s)
  var rng = random.new(each(0..6))
  var watch = Onlooker { world: World { ..drawn_farm(edit rng), carts_on_duty: 1 + rng.below(6) } }
  for _ in 0..8 {
    change_squads(edit watch.world, edit rng)
    watch.run(rng.below(60))
    plot = rng.below(watch.world.plots.size)
    slip_and_undo(edit watch, edit rng, plot: plot)
  }

  var turns = watch.world.plots.map(_ => 0)
  while turns.any(count => count < 2) {
    expect watch.world.now < 7_200 * ticks_per_second
    stages = watch.world.plots.map(plot => plot.stage)
    watch.run(1)
    for k, plot in watch.world.plots {
      if plot.stage == stages[k] { continue }
      turns[k] += 1
      expect crop_in(watch.world, k).sum()
        == if plot.stage is :sown(_) { crop.seed_for(plot.field) } else { 0 }
    }
  }
}

test "on a drawn farm, an undo before time has moved on always puts back all land and grain" (
  seed: u32,
) {
  set_time_limit(900s)
  var rng = random.new(seed)
  var world = drawn_farm(edit rng)
  change_squads(edit world, edit rng)
  for _ in 0..6 {
    world.run(rng.below(20))
    meddle(edit world, edit rng)
    before = copy world
    if rng.below(2) == 0 and rng.choice(before.plots) is some(plot) {
      landscaping.remove_field(edit world, inside(plot))
    } else {
      line = any_cell(edit rng).line_to(any_cell(edit rng))
      landscaping.change_ground(edit world, line, :clear) catch :machine_in_the_way {}
    }

    undo_clear(edit world, before)
    expect world.farm == before.farm and world.plots == before.plots
    expect world.growth == before.growth
  }
}
