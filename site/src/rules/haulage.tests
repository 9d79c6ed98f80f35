import random
import ./drawn_farms { change_squads, draw_west_field, drawn_farm, meddle }
import ./driver { Job, Meeting }
import ./farm
import ./fieldwork
import ./grid { Cell }
import ./helpers {
  await_worker, cart, fill_tank, gates_of, run_traffic, run_until, shut_gates, whole_course,
  with_one_field, with_wide_field,
}
import ./home_farm
import ./landscaping
import ./onlooker { Onlooker }
import ./plain
import ./routes { Goal }
import ./squads

test "one cart keeps one combine moving, and all the grain ends up back in the silos" {
  var world = World { ..with_one_field(), carts_on_duty: 1 }
  combine = await_worker(edit world, 0)
  while world.drivers[combine].job is :working(_, _) {
    expect world.drivers[combine].speed > 0
    world.tick()
  }

  world.run(39)
  expect world.farm.silos == farm.total_grain
  expect world.drivers.all(driver => driver.job == :idle)
  expect world.farm.machines.all(machine => yard.area.has(machine.footprint.cell))
}

test "unloading starts on the cut side, shortly before the tank is full" {
  var world = World { ..with_one_field(), carts_on_duty: 1 }
  combine = await_worker(edit world, 0)
  run_until(edit world, later => rendezvous.is_pouring(later, cart))
  expect world.footprint(cart).cell.y == world.footprint(combine).cell.y - 1
  expect world.farm.machines[combine].grain > tank_capacity * 2 / 3
}

test "a combine stops within a quarter of a second of when it was forecast to" {
  var world = World { ..with_one_field(), carts_on_duty: 0 }
  combine = await_worker(edit world, 0)
  world.run(2)
  expected = world.now + trips_to(world, combine, [cart])[0].stops_in
  run_until(edit world, later => later.drivers[combine].speed == 0)
  expect (world.now - expected).abs() <= ticks_per_second / 4
}

// A combine in a far field has a head start on one that's next to the yard.
fn with_far_and_near() -> (World, MachineId, MachineId) {
  var world = World { ..World(), carts_on_duty: 0 }
  landscaping.add_field(edit world, Cell { x: 0, y: 0 }, Cell { x: 20, y: 9 }, squad_size: 1)
  far = await_worker(edit world, 0)
  world.run(10)
  landscaping.add_field(edit world, Cell { x: 48, y: 16 }, Cell { x: 70, y: 25 }, squad_size: 1)
  near = await_worker(edit world, 1)
  world.run(15)
  (World { ..world, carts_on_duty: 1 }, far, near)
}

fn first_served(take world: World) -> MachineId? {
  run_until(edit world, later => later.drivers[cart].job.meeting() is not none)
  world.drivers[cart].job.meeting()?.combine
}

test "a free cart goes to the combine that will stop soonest, and not the nearest" {
  (world, far, _) = with_far_and_near()
  expect first_served(world) == far
}

test "of two combines that have stopped, a free cart goes to the one that stopped first" {
  (working, far, near) = with_far_and_near()
  var world = World { ..working, carts_on_duty: 0 }
  run_until(edit world, later => later.drivers[far].speed == 0)
  expect world.drivers[near].speed > 0
  run_until(edit world, later => later.drivers[near].speed == 0)
  expect first_served(World { ..world, carts_on_duty: 1 }) == far
}

test "a free cart passes over a combine that it can't reach" {
  (both_open, _, near) = with_far_and_near()
  var world = both_open
  shut_gates(edit world, 0)
  expect first_served(world) == near
}

test "a cart that's shut in doesn't hide the next one from the dispatcher" {
  var world = World { ..with_one_field(), carts_on_duty: 2 }
  landscaping.add_field(
    edit world,
    Cell { x: 10, y: 16 },
    Cell { x: 25, y: 25 },
    ripening: 1_000_000,
  )
  pen = copy world.plots[1].field
  traffic.send_to(edit world, cart, :idle, Goal { cells: [pen.way_in()] })
  run_traffic(edit world, 30 * ticks_per_second)
  shut_gates(edit world, 1)

  run_until(edit world, later => rendezvous.is_pouring(later, cart + 1))
  expect pen.area.surrounds(world.footprint(cart).next)
}

// Finds out, with no forecast, which combines that have no cart would stop clearly before this one.
fn would_stop_before(world: World, served: MachineId) -> List<MachineId> {
  var without = World { ..world, carts_on_duty: 0 }
  var stopped_for = List.filled(yard.combine_count, 0)
  others = world.ids_of(:combine)
    .filter(id => world.drivers[id].job is :working(_, _) and world.cart_serving(id) is none)
  without.drivers[world.cart_serving(served) else panic("it has no cart")].stand_down()
  while stopped_for[served] == 0 {
    without.tick()
    for id in others + [served] {
      if without.drivers[id].job is :working(_, _) and without.drivers[id].speed == 0 {
        stopped_for[id] += 1
      }
    }
  }

  others.filter(id => stopped_for[id] > ticks_per_second / 4)
}

test "with too few carts, one never sets off unless there are others left for the more urgent combines" {
  set_time_limit(120s)
  var world = World { ..home_farm.new(), carts_on_duty: each(1, 2, 3) }
  for _ in 0..240 * ticks_per_second {
    waiting = world.ids_of(:combine).filter(id => world.cart_serving(id) is none)
    world.tick()
    for served in waiting.filter(id => world.cart_serving(id) is not none) {
      expect would_stop_before(world, served).size
        <= world.ids_of(:cart).count(id => is_free(world, id))
    }
  }
}

test "a combine that has stopped is unloaded, whatever the shape of its field" {
  var world = World { ..World(), carts_on_duty: 0 }
  landscaping.add_field(
    edit world,
    Cell { x: 1, y: 10 },
    Cell { x: each(10, 11, 13, 14, 16, 19, 25, 46, 70), y: 1 },
    squad_size: 1,
  )
  combine = await_worker(edit world, 0)

  // The smallest fields can't fill a tank by themselves, so it starts half full.
  fill_tank(edit world, combine, tank_capacity / 2)
  world.run(50)
  expect world.drivers[combine].speed == 0
  world.carts_on_duty = 1
  run_until(edit world, later => later.farm.tally().standing == 0)
}

test "a cart that swings into its lane at the last moment still unloads a stopped combine" {
  var world = World { ..with_one_field(), carts_on_duty: 0 }
  combine = await_worker(edit world, 0)
  world.run(60)
  meeting = rendezvous.call_from(world, combine)?.meeting else panic("no call")
  (field, lane) = (meeting.course.field, meeting.row() - 1)

  turn_in = Goal { cells: [field.level_with(meeting.step - 1, lane)], heading: field.across }
  traffic.send_to(edit world, cart, :parking, turn_in)
  world.drivers[cart].route.insert(0, meeting.heading())
  run_traffic(edit world, 60 * ticks_per_second)
  world.carts_on_duty = 1
  dispatch_carts(edit world)
  run_until(edit world, later => later.farm.machines[cart].grain > 0)
}

test "any field is harvested to the end, however its carts are interrupted" (
  corner: Cell,
  opposite: Cell,
  pauses: [u8; 4],
) {
  set_time_limit(300s)
  var world = World()
  landscaping.add_field(
    edit world,
    Cell { x: corner.x % 29, y: corner.y % 20 },
    Cell { x: 28 - opposite.x % 29, y: 19 - opposite.y % 20 },
    squad_size: 1,
  ) catch :too_small {
    return
  }

  _ = await_worker(edit world, 0)

  // The gate is shut for a while, unless there's a cart in it.
  gates = gates_of(world, 0)
  for pause in pauses {
    world.run(pause % 16)
    landscaping.change_ground(edit world, gates, :toggle_gate) catch :machine_in_the_way {
      continue
    }

    world.run(pause / 16)
    landscaping.change_ground(edit world, gates, :toggle_gate)
  }

  run_until(edit world, later => later.plots[0].stage is :stubble(_))
}

// Whether the cart is sent to a combine whose tank is full.
fn is_sent_out(carts_on_duty: Int, job: Job, load: Size) -> Bool {
  var world = World { ..with_one_field(), carts_on_duty }

  // The cart is loaded by the combine in the next bay.
  for part in [load / 2, load - load / 2] {
    fill_tank(edit world, cart - 1, part)
    expect world.farm.pour(cart - 1, cart, part)
  }

  world.drivers[cart].job = job
  world.drivers[0].job = :working(whole_course(world.plots[0].field), 5)
  fill_tank(edit world, 0, tank_capacity)
  dispatch_carts(edit world)
  world.cart_serving(0) == cart
}

test is_sent_out {
  1, :idle, 0          => true
  0, :idle, 0          => false
  1, :parking, 0       => true
  1, :to_silos, 12_000 => true
  1, :to_silos, 12_001 => false
  1, :tipping, 100     => false
}

test "a cart whose meeting has moved out of its reach is free again" {
  var world = World { ..with_one_field(), carts_on_duty: 1 }
  combine = await_worker(edit world, 0)
  run_until(edit world, later => later.cart_serving(combine) == cart)

  // The meeting moves because the tank will now fill sooner.
  world.farm.set_ground(gates_of(world, 0)[0], :hedge)
  fill_tank(edit world, combine, 3_000)
  world.run(1)
  expect is_free(world, cart)
}

test "a cart is free again as soon as the viewer shuts its way to a meeting" {
  var world = World { ..with_one_field(), carts_on_duty: 1 }
  run_until(edit world, later => later.drivers[cart].job is :to_meeting(_))
  shut_gates(edit world, 0)
  expect world.drivers[cart].job == :idle and is_free(world, cart)
}

test "a cart is free again if its combine turns out to have room for the rest of the field" {
  var world = World { ..with_one_field(), carts_on_duty: 1 }
  combine = await_worker(edit world, 0)
  run_until(edit world, later => later.cart_serving(combine) == cart)
  for cell in world.plots[0].field.crop_cells() { world.farm.uproot(cell) }
  world.run(1)
  expect is_free(world, cart)
}

// The cart has just set off for a field at the east edge of the map.
fn with_cart_on_its_way() -> World {
  var world = World { ..World(), carts_on_duty: 1 }
  landscaping.add_field(edit world, Cell { x: 60, y: 16 }, Cell { x: 75, y: 25 }, squad_size: 1)
  run_until(edit world, later => later.drivers[cart].job is :to_meeting(_))
  world
}

test "a cart is free again as soon as its combine's field is cleared" {
  var world = with_cart_on_its_way()
  landscaping.remove_field(edit world, Cell { x: 65, y: 20 })
  expect world.drivers[cart].job == :idle
}

test "a cart finds another way to its meeting as soon as a new field is drawn across the old one" {
  var world = with_cart_on_its_way()
  landscaping.add_field(edit world, Cell { x: 54, y: 10 }, Cell { x: 59, y: 30 })
  var cell = world.footprint(cart).next
  for heading in reverse world.drivers[cart].route {
    cell = world.farm.step_from(cell, heading) else panic("the route is shut")
  }

  expect world.drivers[cart].job is :to_meeting(_) and world.plots[0].field.area.surrounds(cell)
}

test "a cart sets off for a stopped combine within a second of coming on duty" {
  var world = World { ..with_one_field(), carts_on_duty: 0 }
  combine = await_worker(edit world, 0)
  world.run(each(60, 61))
  world.carts_on_duty = 1
  world.run(1)
  expect world.cart_serving(combine) == cart
}

// Lets a combine mow on with no cart, to see how long it lasts. It's none if it needn't stop.
fn ticks_until_full(take world: World, combine: MachineId) -> Int? {
  var ticks = 0
  while world.drivers[combine].job is :working(course, step) {
    // A driver who has waited this long doesn't stop for traffic.
    world.drivers[combine].waited = 60 * ticks_per_second
    fieldwork.work(edit world, combine, course, step)
    if world.drivers[combine].speed == 0 { return ticks }
    ticks += 1
  }

  none
}

// Judges a round of dispatching, without the dispatcher's forecasts, surveys or list of free carts.
fn expect_rule_3(before: World) {
  var after = copy before
  dispatch_carts(edit after)

  (free, still_free) = (plain.free_carts(before), plain.free_carts(after))
  sent = before.ids_of(:cart).filter(id => after.drivers[id] != before.drivers[id])
  left_out = after.ids_of(:combine).filter(id => after.cart_serving(id) is none)
  for id in sent {
    served = after.drivers[id].job.meeting()?.combine else panic("it wasn't sent to a combine")
    expect plain.in_reach(before, served, free).has(id)

    // Each of two forecasts may be out by a quarter of a second.
    lasts = ticks_until_full(before, served) else panic("it didn't need a cart")
    passed_over = left_out.filter(
      other => ticks_until_full(before, other) is some(ticks)
        and ticks < lasts - ticks_per_second / 2
        and plain.in_reach(before, other, [id]).has(id)
    )
    for other in passed_over {
      expect plain.in_reach(before, other, still_free).size >= passed_over.size
    }
  }

  for id in left_out {
    if before.drivers[id].speed == 0 and ticks_until_full(before, id) == 0 {
      expect plain.in_reach(before, id, still_free).is_empty()
    }
  }
}

test "whatever the viewer does, carts go to the reachable combines that would really stop first" (
  seed: u32,
) {
  set_time_limit(600s)
  var rng = random.new(seed)
  var world = World { ..drawn_farm(edit rng), carts_on_duty: 2 }
  world.run(35)
  for _ in 0..10 {
    meddle(edit world, edit rng)
    for id in world.ids_of(:cart) {
      :to_meeting(meeting) = world.drivers[id].job else continue
      times = plain.drive_times(world.farm, [meeting.course.field.way_in()])
      expect times[world.footprint(id).next.index()] is not none
    }

    for _ in 0..6 {
      expect_rule_3(world)
      world.run(1)
    }
  }
}

test "on a drawn farm with one cart, no combine is served ahead of one that has stood full longer" (
  seed: u32,
) {
  set_time_limit(600s)
  var rng = random.new(seed), stood_for = List.filled(yard.combine_count, 0)
  var world = World { ..drawn_farm(edit rng), carts_on_duty: 0 }
  for tick in 0..100 * ticks_per_second {
    if tick == 60 * ticks_per_second { world.carts_on_duty = 1 }
    was_free = world.drivers[cart].job.meeting() is none
    world.tick()
    for id, ticks in copy stood_for {
      is_standing = world.drivers[id].job is :working(_, _) and world.drivers[id].speed == 0
      stood_for[id] = if is_standing and world.farm.machines[id].room() < 750 {
        ticks + 1
      } else {
        0
      }
    }

    if was_free and world.drivers[cart].job.meeting() is some(meeting) {
      expect stood_for.all(ticks => ticks <= stood_for[meeting.combine] + ticks_per_second / 2)
    }
  }
}

// Whether a cart is waiting on a combine that has room but is standing, while a full one in the
// same field has no cart.
fn is_tied_in_vain(world: World, id: MachineId) -> Bool {
  combine = world.drivers[id].job.meeting()?.combine else return false
  driver = world.drivers[combine]
  driver.speed == 0
    and driver.full_for == 0
    and driver.waited == 0
    and not rendezvous.is_pouring(world, id)
    and world.ids_of(:combine).any(
      mate => world.drivers[mate].job.field() == driver.job.field()
        and world.drivers[mate].full_for > 0
        and world.cart_serving(mate) is none
    )
}

test "a cart leaves a follower that's held up, and goes to the full leader that's holding it" {
  set_time_limit(120s)
  var world = with_wide_field(0)
  run_until(edit world, later => later.farm.crop_at(Cell { x: 10, y: 5 }) == 0)
  [leader, follower, ..] = squads.at_work(world, world.plots[0].field).map(place => place.id)
    else panic("there's no squad")

  // The follower is due to fill first, until the leader is topped up.
  fill_tank(edit world, follower, world.farm.machines[follower].room() - 2_500)
  world.carts_on_duty = 1
  run_until(edit world, later => later.cart_serving(follower) == cart)
  fill_tank(edit world, leader, world.farm.machines[leader].room() - 300)

  run_until(edit world, later => is_tied_in_vain(later, cart))
  expect rendezvous.call_from(world, follower)?.has_stopped() == false
  world.run(1)
  expect world.cart_serving(leader) == cart
}

test "with one cart, any field is cut completely, whatever its squad and whenever that changes" (
  seed: u32,
) {
  set_time_limit(900s)
  var rng = random.new(seed), tied_for = 0
  var watch = Onlooker { world: World { ..World(), carts_on_duty: 1 } }
  cells_to_cut = draw_west_field(edit watch.world, edit rng)
  haste = 1 + rng.below(30)
  while watch.world.plots[0].stage is :sown(_) {
    expect watch.world.now < 900 * ticks_per_second
    if rng.below(haste * ticks_per_second) == 0 { change_squads(edit watch.world, edit rng) }
    watch.tick()
    tied_for = if is_tied_in_vain(watch.world, cart) { tied_for + 1 } else { 0 }
    expect tied_for <= ticks_per_second
  }

  expect watch.cuts.size == cells_to_cut and watch.world.farm.tally().standing == 0
}

test "a cart that's waiting beyond where its combine will now fill comes back for it" {
  var world = World { ..with_one_field(), carts_on_duty: 1 }
  combine = await_worker(edit world, 0)
  run_until(edit world, later => later.drivers[cart].job is :alongside(_))
  fill_tank(edit world, combine, world.farm.machines[combine].room() - 250)
  run_until(edit world, later => later.drivers[combine].full_for > 0)
  run_until(edit world, later => rendezvous.is_pouring(later, cart))
}

test "a cart that's lined up for a row which its combine is no longer to cut is free again" {
  set_time_limit(120s)
  var world = World { ..World(), carts_on_duty: 1 }
  landscaping.add_field(edit world, Cell { x: 50, y: 10 }, Cell { x: 73, y: 25 }, squad_size: 1)
  combine = await_worker(edit world, 0)
  :working(course, _) = world.drivers[combine].job else panic("it isn't at work")
  meeting = Meeting { combine, course, step: course.field.first_step_of(2) + 8 }
  world.drivers[cart].job = :alongside(meeting)
  landscaping.change_squad(edit world, Cell { x: 60, y: 20 })
  world.run(1)
  expect world.drivers[cart].job.meeting() != meeting
}

test "with squads and one cart, a full combine comes before any that's held up or filled later" (
  seed: u32,
) {
  set_time_limit(600s)
  var rng = random.new(seed), stood_for = List.filled(yard.combine_count, 0)
  var world = World { ..drawn_farm(edit rng), carts_on_duty: 0 }
  change_squads(edit world, edit rng)
  for tick in 0..120 * ticks_per_second {
    if tick == 60 * ticks_per_second { world.carts_on_duty = 1 }
    served = world.drivers[cart].job.meeting()?.combine
    world.tick()
    for id, ticks in copy stood_for {
      is_standing = world.drivers[id].job is :working(_, _) and world.drivers[id].speed == 0
      has_no_room = world.farm.machines[id].room() < world.farm.crop_at(world.footprint(id).next)
      stood_for[id] = if is_standing and has_no_room { ticks + 1 } else { 0 }
    }

    // One may also be full at the end of a row, for want of the room that it keeps in hand.
    if world.drivers[cart].job.meeting() is some(meeting) and meeting.combine != served {
      stood = max(stood_for[meeting.combine], world.drivers[meeting.combine].full_for)
      expect stood_for.all(ticks => ticks <= stood + ticks_per_second / 2)
    }
  }
}
