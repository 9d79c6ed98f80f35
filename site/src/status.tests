import random
import shading
import ./picture/plans
import ./picture/shapes { center_of }
import ./rules/drawn_farms { change_squads, drawn_farm, meddle }
import ./rules/helpers {
  as_page_opens, at, await_worker, gates_of, inside, run_until, with_one_field, with_wide_field,
}
import ./rules/landscaping
import ./rules/plain
import ./rules/undoing

test "a combine counts down to its stop, waits there, and unloads once there's a cart" {
  var world = World { ..with_one_field(), carts_on_duty: 0 }
  expect describe(world, 0) == "Parked"
  combine = await_worker(edit world, 0)
  run_until(edit world, later => describe(later, combine) == "Full in 10 s")
  world.run(9)
  expect world.drivers[combine].speed > 0
  world.run(2)
  expect describe(world, combine) == "Full, stopped"

  world.carts_on_duty = 1
  run_until(edit world, later => later.farm.tally().in_carts > 0)
  expect describe(world, combine) == "Unloading"
}

test "README.md's first field gets a combine, and a cart unloads that before it has to stop" {
  set_time_limit(120s)
  var world = as_page_opens()
  world.run(each(0, 15, 60))
  (corner, opposite) = each((at(58, 25), at(72, 37)), (at(57, 24), at(74, 38)))
  landscaping.add_field(edit world, corner, opposite)
  (field, drawn_at) = (copy world.plots[6].field, world.now)
  world.run(6)
  squad = world.ids_of(:combine).filter(id => world.drivers[id].job.field() == field)
  expect squad.any(id => describe(world, id) == "Off to a field")

  run_until(edit world, later => squad.any(id => describe(later, id).starts_with("Full in")))
  run_until(edit world, later => squad.any(id => later.cart_serving(id) is not none))
  expect world.now - drawn_at < 60 * ticks_per_second
  while not squad.any(id => describe(world, id) == "Unloading") {
    expect squad.all(id => world.drivers[id].full_for == 0)
    expect world.now - drawn_at < 80 * ticks_per_second
    world.tick()
  }
}

test "a combine whose field has just been cleared is heading home, and isn't shut in" {
  var world = with_one_field()
  combine = await_worker(edit world, 0)
  landscaping.remove_field(edit world, world.footprint(combine).next)
  expect describe(world, combine) == "Heading home"
}

test "a combine that's in the crop when its field is brought back is heading home" {
  var world = with_one_field()
  combine = await_worker(edit world, 0)
  world.run(5)
  before = copy world
  landscaping.remove_field(edit world, world.footprint(combine).next)
  undoing.undo_clear(edit world, before)
  expect world.farm.crop_at(world.footprint(combine).next) > 0
  for _ in 0..2 * ticks_per_second {
    expect describe(world, combine) == "Heading home"
    world.tick()
  }
}

test "a combine that has finished its field is shut in until the gate is opened" {
  var world = World { ..World(), carts_on_duty: 0 }
  landscaping.add_field(edit world, Cell { x: 50, y: 16 }, Cell { x: 59, y: 21 })
  (combine, gates) = (await_worker(edit world, 0), gates_of(world, 0))
  world.run(5)
  landscaping.change_ground(edit world, gates, :toggle_gate)
  world.run(20)
  expect describe(world, combine) == "Shut in"
  landscaping.change_ground(edit world, gates, :toggle_gate)
  expect describe(world, combine) == "Heading home"
}

const top_middle_gates = [Cell { x: 30, y: 14 }, Cell { x: 48, y: 11 }]
const second_combine = 1

test "a full combine is shut in while its field's gates are, and is unloaded once one is opened" {
  var world = as_page_opens()
  landscaping.change_ground(edit world, top_middle_gates, :toggle_gate)
  world.run(30)
  expect describe(world, second_combine) == "Full, shut in"

  landscaping.change_ground(edit world, top_middle_gates[..1], :toggle_gate)
  expect describe(world, second_combine) == "Full, stopped"
  run_until(edit world, later => describe(later, second_combine) == "Unloading")
}

test "if the only cart on duty is shut in, no other takes its place until the gate is opened" {
  set_time_limit(240s)
  var world = World { ..as_page_opens(), carts_on_duty: 1 }
  landscaping.change_ground(edit world, [at(6, 17), at(22, 17)], :toggle_gate)
  world.run(600)
  expect describe(world, 0) == "Full, shut in"
  for id in 1..6 { expect describe(world, id) == "Full, stopped" }
  for id in world.ids_of(:cart)[1..] { expect world.footprint(id).next == yard.parked(id).next }
  expect world.farm.tally().standing == 83_552
  world.run(60)
  expect world.farm.tally().standing == 83_552

  landscaping.change_ground(edit world, [at(22, 17)], :toggle_gate)
  world.run(60)
  expect world.farm.tally().standing == 72_972
}

test "a full combine that only lacks a cart isn't shut in" {
  var world = World { ..as_page_opens(), carts_on_duty: 0 }
  world.run(40)
  expect describe(world, second_combine) == "Full, stopped"
}

test "on a drawn farm, a full combine is called shut in just when no cart could get into its field" (
  seed: u32,
  has_squads: Bool,
) {
  set_time_limit(600s)
  var rng = random.new(seed)
  var world = World { ..drawn_farm(edit rng), carts_on_duty: 0 }
  if has_squads { change_squads(edit world, edit rng) }
  world.run(40)
  for _ in 0..10 {
    meddle(edit world, edit rng)
    gate = rng.choice(world.farm.cells_of(:gate)) else return
    landscaping.change_ground(edit world, [gate], :toggle_gate) catch :machine_in_the_way {}
    world.run(3)

    times = plain.drive_times(world.farm, [yard.past_pit])
    for id in world.ids_of(:combine) {
      :working(course, _) = world.drivers[id].job else continue
      if world.drivers[id].full_for == 0 or rendezvous.is_unloading(world, id) { continue }
      is_in_reach = times[course.field.way_in().index()] is not none
      expect describe(world, id) == if is_in_reach { "Full, stopped" } else { "Full, shut in" }
    }
  }
}

fn labels(world: World) -> List<Text> {
  world.ids_of(:combine).map(id => describe(world, id)).sorted()
}

test "behind a leader that's full, the rest of its squad is held up, and hasn't stopped" {
  set_time_limit(120s)
  var world = with_wide_field(0)
  world.run(55)
  mark = center_of(Cell { x: 44, y: 2 })
  expect plans.inks(world).any(ink => ink.from == mark and ink.color == shading.white)
  expect not labels(world).has("Held up")

  world.run(30)
  expect labels(world) == ["Full, stopped", "Held up", "Held up", "Held up", "Parked", "Parked"]
  calls = world.ids_of(:combine).filter_map(id => rendezvous.call_from(world, id))
  expect calls
      .filter(call => call.has_stopped())
      .map(call => call.meeting.course.cell_at(call.stop))
    == [Cell { x: 44, y: 2 }]
}

test "a latecomer that's waiting for its squad to turn is held up" {
  var world = World { ..with_one_field(), carts_on_duty: 0 }
  _ = await_worker(edit world, 0)
  world.run(40)
  landscaping.change_squad(edit world, Cell { x: 60, y: 20 })
  world.run(2)
  expect labels(world)[..2] == ["Full, stopped", "Off to a field"]
  world.run(30)
  expect labels(world)[..2] == ["Full, stopped", "Held up"]
}

test "a latecomer is held up even if it was full when its last field was cleared" {
  set_time_limit(120s)
  var world = World { ..as_page_opens(), carts_on_duty: 0 }
  world.run(70)
  landscaping.remove_field(edit world, Cell { x: 38, y: 8 })
  for _ in 0..2 { landscaping.change_squad(edit world, Cell { x: 10, y: 10 }) }
  for seconds in [60, 120] {
    world.run(seconds)
    expect describe(world, 0) == "Full, stopped"
    for id in [1, 3] {
      expect world.plots[0].field.area.has(world.footprint(id).cell)
      expect world.farm.machines[id].grain == 0 and describe(world, id) == "Held up"
    }
  }
}

test "whatever it did before, a combine with room in its tank that stands for a mate is held up" {
  set_time_limit(600s)
  var rng = random.new(each(0..12)), world = as_page_opens()
  for _ in 0..5 {
    world.carts_on_duty = rng.below(2) * rng.below(3)
    change_squads(edit world, edit rng)
    for _ in 0..100 {
      world.run(1)
      for id in world.ids_of(:combine) {
        if world.farm.machines[id].room() < 1_000 or rendezvous.is_unloading(world, id) { continue }
        stands_for_mate = world.drivers[id].speed == 0 and formation.must_wait(world, id)
        expect (describe(world, id) == "Held up") == stands_for_mate
      }
    }

    before = copy world
    landscaping.remove_field(edit world, inside(before.plots[rng.below(before.plots.size)]))
    if rng.below(2) == 0 { undoing.undo_clear(edit world, before) }
  }
}

test "a combine that's waiting for its crop says so" {
  var world = with_one_field()
  combine = await_worker(edit world, 0)
  world.growth[world.plots[0].field.cell(0, 3).index()].ripe_at = world.now + 10 * ticks_per_second
  world.run(9)
  expect describe(world, combine) == "Not ripe yet"
  world.run(2)
  expect describe(world, combine).starts_with("Full in")
}
