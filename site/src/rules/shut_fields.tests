// Farms that have more fields than seed, and some of their grain behind shut gates. These tests go
// by the crop that's standing, and not by the drivers' plans.
import random { Rng }
import ./crop { seed_for }
import ./drawn_farms { change_squads, draw_field }
import ./farm { total_grain }
import ./grid { Cell }
import ./helpers {
  add_stubble, as_page_opens, at, clear_all_fields, reloaded, run_until, shut_gates,
}
import ./home_farm
import ./landscaping
import ./machine { Kind }
import ./onlooker { Onlooker }
import ./plain
import ./world { World, ticks_per_second }
import ./yard

const hour = 3_600

fn standing_in(world: World, plot: Int) -> Int {
  world.plots[plot].field.area.cells().sum(cell => world.farm.crop_at(cell))
}

// How often a field has been cut bare and sown whole, and the least crop that it has had.
data History { cut_bare: Int = 0, sown_whole: Int = 0, least: Int }

fn History.has_gone_round(self) -> Bool { @cut_bare > 0 and @sown_whole > 0 }

// Runs the world for some seconds, or until it has seen enough, and returns each field's history.
fn watch_until(edit world: World, seconds: Int, is_enough: fn([History]) -> Bool) -> List<History> {
  seeds = world.plots.map(plot => seed_for(plot.field))
  var crops = List.filled_by(seeds.size, plot => standing_in(world, plot))
  var histories = crops.map(least => History { least })
  for _ in 0..seconds {
    if is_enough(histories) { break }
    world.run(1)
    for plot, seed in seeds {
      standing = standing_in(world, plot)
      if standing == crops[plot] { continue }
      crops[plot] = standing
      edit history = histories[plot]
      history.least = min(history.least, standing)
      if standing == 0 { history.cut_bare += 1 }
      if standing == seed { history.sown_whole += 1 }
    }
  }

  histories
}

fn watch_an_hour(edit world: World) -> List<History> { watch_until(edit world, hour, _ => false) }

fn expect_to_go_round(edit world: World, plots: [Int], within: Int = hour) {
  seen = watch_until(edit world, within, so_far => plots.all(plot => so_far[plot].has_gone_round()))
  expect plots.filter(plot => not seen[plot].has_gone_round()) == []
}

fn a_minute_after_clearing() -> World {
  var world = as_page_opens()
  clear_all_fields(edit world)
  world.run(60)
  world
}

test "with the largest of three fields shut, the others go on, and all three do once it's opened" {
  set_time_limit(900s)
  var world = a_minute_after_clearing()
  landscaping.add_field(edit world, at(0, 0), at(75, 16))
  landscaping.change_ground(edit world, [at(50, 16)], :toggle_gate)
  landscaping.add_field(edit world, at(46, 16), at(75, 43))
  world.run(180)
  landscaping.add_field(edit world, at(0, 16), at(19, 43))
  expect world.plots.map(plot => seed_for(plot.field)) == [178_401, 129_308, 73_644]
  if each(false, true) { world = reloaded(world) }

  seen = watch_an_hour(edit world)
  expect seen[0].least == 178_401 and seen[1].cut_bare >= 2 and seen[2].cut_bare >= 2
  expect_to_go_round(edit world, [1, 2])

  landscaping.change_ground(edit world, [at(50, 16)], :toggle_gate)
  expect_to_go_round(edit world, [0, 1, 2])
}

test "a field that the grain outside can't cover doesn't hold up one that it can, even if part-sown" {
  set_time_limit(900s)
  (seconds, sown) = each((180, 0), (240, 22_712))
  var world = a_minute_after_clearing()
  landscaping.add_field(edit world, at(0, 16), at(19, 43))
  world.run(seconds)
  expect standing_in(world, 0) == sown
  landscaping.add_field(edit world, at(0, 0), at(75, 16))
  landscaping.change_ground(edit world, [at(50, 16)], :toggle_gate)
  landscaping.add_field(edit world, at(46, 16), at(75, 43))
  landscaping.change_ground(edit world, [at(46, 20)], :toggle_gate)
  landscaping.add_field(edit world, at(28, 32), at(40, 38))
  expect total_grain - standing_in(world, 1) - standing_in(world, 2) == 52_291
  expect standing_in(world, 3) == 5_608

  for _ in 0..2 {
    seen = watch_an_hour(edit world)
    expect seen[3].has_gone_round() and seen[0].least == 0
  }
}

fn with_stubble(outlines: [(Cell, Cell)]) -> World {
  var world = World()
  for (corner, opposite) in outlines { add_stubble(edit world, corner, opposite) }
  world
}

// Moves grain from the silos to where no machine will get it, as shut fields would.
fn leave_only(edit world: World, grain: Int) { world.farm.sow(at(75, 43), total_grain - grain) }

const east_field = (at(50, 10), at(73, 25))
const west_field = (at(25, 10), at(2, 25))

test "a field that needs every last kilogram gets its turn among small ones" {
  set_time_limit(240s)
  small = List.filled_by(5, k => (at(14 * k, 30), at(14 * k + 12, 35 + k)))
  var world = with_stubble(small + [east_field])
  leave_only(edit world, seed_for(world.plots[5].field))
  for _ in 0..2 { expect_to_go_round(edit world, [0, 1, 2, 3, 4, 5]) }
}

test "a field doesn't go ahead of the first in line unless there's enough for both" {
  set_time_limit(120s)
  var world = with_stubble([(at(0, 30), at(20, 38)), east_field, (at(50, 30), at(62, 36))])
  expect world.plots.map(plot => seed_for(plot.field)) == [15_722, 49_919, 5_383]
  leave_only(edit world, 49_919)

  var drill_after = List<Int?>.filled(3, none)
  for second in 1..=178 {
    world.run(1)
    sent_to = world.ids_of(:drill).filter_map(id => world.drivers[id].job.field())
    if second < 50 { expect sent_to.size <= 1 }
    for k, plot in world.plots {
      if drill_after[k] is none and sent_to.has(plot.field) { drill_after[k] = second }
    }
  }

  expect drill_after == [some(1), some(50), some(178)]
}

// A drill has sown 22,712 kg of the first field. Two more have just taken most of the grain, and
// the larger of those is shut.
fn with_part_sown_field() -> World {
  var world = a_minute_after_clearing()
  landscaping.add_field(edit world, at(0, 16), at(19, 43))
  world.run(240)
  expect standing_in(world, 0) == 22_712
  landscaping.add_field(edit world, at(0, 0), at(75, 16))
  landscaping.change_ground(edit world, [at(50, 16)], :toggle_gate)
  landscaping.add_field(edit world, at(46, 16), at(75, 43))
  world
}

test "a shut field whose sowing is stopped stays part-sown, and is finished once it's opened" {
  set_time_limit(240s)
  var world = with_part_sown_field()
  landscaping.change_ground(edit world, [at(19, 20)], :toggle_gate)
  world.run(60)
  expect standing_in(world, 0) == 22_712

  landscaping.change_ground(edit world, [at(50, 16), at(19, 20)], :toggle_gate)
  deadline = world.now + 150 * ticks_per_second
  while standing_in(world, 0) < 73_644 {
    sown = standing_in(world, 0)
    world.tick()
    expect standing_in(world, 0) >= sown and world.now <= deadline
  }

  expect standing_in(world, 0) == 73_644
}

test "an open field whose sowing is stopped is cut as it stands, even if the gates soon reopen" {
  set_time_limit(240s)
  var world = with_part_sown_field()
  landscaping.change_ground(edit world, [at(46, 20)], :toggle_gate)
  world.run(2)
  landscaping.change_ground(edit world, [at(50, 16), at(46, 20)], :toggle_gate)
  expect standing_in(world, 0) == 22_712

  deadline = world.now + 600 * ticks_per_second
  while standing_in(world, 0) > 0 {
    left = standing_in(world, 0)
    world.tick()
    expect standing_in(world, 0) <= left and world.now <= deadline
  }

  run_until(edit world, later => standing_in(later, 0) > 0)
  field = world.plots[0].field
  expect field.crop_cells().filter(cell => world.farm.crop_at(cell) > 0) == [field.cell(0, 0)]
}

test "a drill that's shut in only goes on sowing if that leaves enough for the open field" {
  set_time_limit(240s)
  var world = with_stubble([east_field, west_field])
  (east, west) = (seed_for(world.plots[0].field), seed_for(world.plots[1].field))
  run_until(edit world, later => standing_in(later, 0) > 10_000)
  shut_gates(edit world, 0)
  lacking = each(0, 1)
  leave_only(edit world, east + west - lacking)
  for _ in 0..2 { expect_to_go_round(edit world, [1]) }
  expect (standing_in(world, 0) == east) == (lacking == 0)
}

test "grain in a tank that's shut in isn't counted on for seed" {
  set_time_limit(240s)
  var world = World { ..with_stubble([west_field]), carts_on_duty: 0 }
  landscaping.add_field(edit world, east_field.0, east_field.1, squad_size: 1)
  run_until(edit world, later => later.farm.tally().in_tanks > 2_000)
  shut_gates(edit world, 1)
  world.carts_on_duty = 1
  lacking = each(0, 1)
  leave_only(edit world, world.plots.sum(plot => seed_for(plot.field)) - lacking)
  world.run(120)
  expect (standing_in(world, 0) > 0) == (lacking == 0)
}

fn expect_cut_part_sown(seed: Int) {
  var rng = random.new(seed)
  var world = with_stubble([(at(28, 10), at(rng.below(15), 15 + rng.below(8)))])
  world.carts_on_duty = 1 + rng.below(6)
  whole = seed_for(world.plots[0].field)
  part = rng.below(whole - 2_000)
  run_until(edit world, later => standing_in(later, 0) > part)
  leave_only(edit world, whole - 1)

  var watch = Onlooker { world }
  watch.run_until(later => later.farm.silos == whole - 1)
  watch.world.farm.uproot(at(75, 43))
  expect_to_go_round(edit watch.world, [0])
}

test "wherever its drill had got to, a field that can't be covered is cut by the rules for squads" {
  set_time_limit(600s)
  expect_cut_part_sown(each(0..16))
}

// Five large fields surround the yard, and a few more fill the gaps. There are many gates, so that
// shutting one field seldom cuts off another. It has just been reloaded.
fn crowded_farm(edit rng: Rng) -> World {
  var world = home_farm.untilled()
  (west, east, split) = (14 + rng.below(6), 46 + rng.below(4), 6 + rng.below(32))
  var outlines = [
    (at(0, 0), at(west, 43)),
    (at(75, 0), at(east, split)),
    (at(75, 43), at(east, split)),
    (at(west, 0), at(east, 12 + rng.below(5))),
    (at(west, 43), at(east, 28 + rng.below(5))),
  ]
  rng.shuffle(edit outlines)
  for (corner, opposite) in outlines { add_stubble(edit world, corner, opposite) }
  for _ in 0..rng.below(4) { draw_field(edit world, edit rng) }
  hedges = world.farm.cells_of(:hedge)
  for _ in 0..40 { world.farm.set_ground(hedges[rng.below(hedges.size)], :gate) }
  change_squads(edit world, edit rng)
  World { ..reloaded(world), carts_on_duty: 1 + rng.below(6) }
}

// What there's a way to from the pit.
data Outside { plots: List<Int> = [], grain: Int, kinds_on_duty: Set<Kind> = Set() }

fn outside_the_gates(world: World) -> Outside {
  var bare = copy world.farm
  for cell in world.farm.cells_of(:soil) { bare.uproot(cell) }
  times = plain.drive_times(bare, [yard.past_pit])

  var outside = Outside { grain: world.farm.silos }
  for k, plot in world.plots {
    if times[plot.field.cell(0, 0).index()] is none { continue }
    outside.plots.push(k)
    outside.grain += standing_in(world, k)
  }

  for id, machine in world.farm.machines {
    if times[machine.footprint.cell.index()] is none { continue }
    outside.grain += machine.grain
    if machine.kind != :cart or yard.number_of(id) <= world.carts_on_duty {
      outside.kinds_on_duty.add(machine.kind)
    }
  }

  outside
}

// It's mostly done when the field has just been sown, which shuts in the most grain. It isn't done
// unless that leaves two fields open, and a machine of each kind that can get about.
fn shut_a_field(edit world: World, edit rng: Rng) {
  plot = rng.choice(outside_the_gates(world).plots) else panic("no field is open")
  seconds = if rng.below(3) == 0 { rng.below(300) } else { hour }
  _ = watch_until(edit world, seconds, so_far => so_far[plot].sown_whole > 0)
  world.run(rng.below(45))

  var shut = copy world
  shut_gates(edit shut, plot) catch :machine_in_the_way {}
  left = outside_the_gates(shut)
  if left.plots.size >= 2 and left.kinds_on_duty.size == Kind.all.size { world = shut }
}

fn reopen(edit world: World, gates: [Cell]) {
  shut = gates.filter(gate => world.farm.ground_at(gate) != :gate)
  landscaping.change_ground(edit world, shut, :toggle_gate)
}

fn expect_work_despite_gates(seed: Int) {
  var rng = random.new(seed)
  var world = crowded_farm(edit rng)
  gates = world.farm.cells_of(:gate)
  short_of_grain = 80_000 + rng.below(100_000)
  for _ in 0..12 {
    if outside_the_gates(world).grain < short_of_grain { break }
    if rng.below(12) == 0 { reopen(edit world, gates) }
    shut_a_field(edit world, edit rng)
  }

  outside = outside_the_gates(world)
  seen = watch_until(edit world, 2 * hour, so_far => outside.plots.all(k => so_far[k].least == 0))
  expect outside.plots.filter(plot => seen[plot].least > 0) == []
  covered = outside.plots.filter(plot => seed_for(world.plots[plot].field) <= outside.grain)
  for _ in 0..2 { expect_to_go_round(edit world, covered, within: 2 * hour) }

  reopen(edit world, gates)
  all_plots = List.filled_by(world.plots.size, plot => plot)
  expect_to_go_round(edit world, all_plots, within: 2 * hour)
}

test "whenever gates are shut, all open crop is cut, and each field that can be covered goes on" {
  set_time_limit(1800s)
  expect_work_despite_gates(each(0..16))
}
