// Farms that have more fields than seed, and some of their grain behind shut gates. These tests go
// by the crop that's standing, and not by the drivers' plans.
import ./crop { seed_for }
import ./farm { total_grain }
import ./grid { Cell }
import ./helpers { as_page_opens }
import ./land { Land }
import ./landscaping
import ./world { World }

const hour = 3_600

fn at(x: Int, y: Int) -> Cell { Cell { x, y } }

fn standing_in(world: World, plot: Int) -> Int {
  world.plots[plot].field.area.cells().sum(cell => world.farm.crop_at(cell))
}

// How often a field has been cut bare and sown whole, and the least crop that it has had.
data History { cut_bare: Int = 0, sown_whole: Int = 0, least: Int }

fn History.has_gone_round(self) -> Bool { @cut_bare > 0 and @sown_whole > 0 }

// Runs the world for some seconds, or until it has seen enough, and returns each field's history.
fn watch_until(edit world: World, seconds: Int, is_enough: fn([History]) -> Bool) -> List<History> {
  seeds = world.plots.map(plot => seed_for(plot.field))
  var crops = List.filled_by(seeds.size, plot => standing_in(world, plot))
  var histories = crops.map(least => History { least })
  for _ in 0..seconds {
    if is_enough(histories) { break }
    world.run(1)
    for plot, seed in seeds {
      standing = standing_in(world, plot)
      if standing == crops[plot] { continue }
      crops[plot] = standing
      edit history = histories[plot]
      history.least = min(history.least, standing)
      if standing == 0 { history.cut_bare += 1 }
      if standing == seed { history.sown_whole += 1 }
    }
  }

  histories
}

fn watch_an_hour(edit world: World) -> List<History> { watch_until(edit world, hour, _ => false) }

fn expect_to_go_round(edit world: World, plots: [Int], within: Int = hour) {
  seen = watch_until(edit world, within, so_far => plots.all(plot => so_far[plot].has_gone_round()))
  expect plots.filter(plot => not seen[plot].has_gone_round()) == []
}

fn a_minute_after_clearing() -> World {
  var world = as_page_opens()
  for plot in copy world.plots { landscaping.remove_field(edit world, plot.field.cell_at(0)) }
  world.run(60)
  world
}

test "with the largest of three fields shut, the others go on, and all three do once it's opened" {
  set_time_limit(900s)
  var world = a_minute_after_clearing()
  landscaping.add_field(edit world, at(0, 0), at(75, 16))
  landscaping.change_ground(edit world, [at(50, 16)], :toggle_gate)
  landscaping.add_field(edit world, at(46, 16), at(75, 43))
  world.run(180)
  landscaping.add_field(edit world, at(0, 16), at(19, 43))
  expect world.plots.map(plot => seed_for(plot.field)) == [178_401, 129_308, 73_644]
  is_reloaded = each(false, true)
  if is_reloaded {
    world = Land.of(world).new_world() else panic("the land was refused")
  }

  seen = watch_an_hour(edit world)
  expect seen[0].least == 178_401 and seen[1].cut_bare >= 2 and seen[2].cut_bare >= 2
  expect_to_go_round(edit world, [1, 2])

  landscaping.change_ground(edit world, [at(50, 16)], :toggle_gate)
  expect_to_go_round(edit world, [0, 1, 2])
}

test "a field that the grain outside can't cover doesn't hold up one that it can, even if part-sown" {
  set_time_limit(900s)
  (seconds, sown) = each((180, 0), (240, 22_712))
  var world = a_minute_after_clearing()
  landscaping.add_field(edit world, at(0, 16), at(19, 43))
  world.run(seconds)
  expect standing_in(world, 0) == sown
  landscaping.add_field(edit world, at(0, 0), at(75, 16))
  landscaping.change_ground(edit world, [at(50, 16)], :toggle_gate)
  landscaping.add_field(edit world, at(46, 16), at(75, 43))
  landscaping.change_ground(edit world, [at(46, 20)], :toggle_gate)
  landscaping.add_field(edit world, at(28, 32), at(40, 38))
  expect total_grain - standing_in(world, 1) - standing_in(world, 2) == 52_291
  expect standing_in(world, 3) == 5_608

  for _ in 0..2 {
    seen = watch_an_hour(edit world)
    expect seen[3].has_gone_round() and seen[0].least == 0
  }
}
