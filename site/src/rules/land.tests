import random
import ./drawn_farms { corners_beside, meddle }
import ./farm { total_grain }
import ./helpers {
  add_stubble, at, await_worker, clear_all_fields, gates_of, inside, reloaded, run_until,
}
import ./yard

fn fields_of(world: World) -> List<Field> { world.plots.map(plot => plot.field) }

test "a field, a track, a shut gate and what was cleared all come back as they were left" {
  var left = home_farm.new()
  left.run(home_farm.opening_seconds)
  landscaping.add_field(edit left, at(72, 38), at(58, 26))
  landscaping.change_ground(edit left, at(60, 22).line_to(at(60, 26)), :lay_track)
  landscaping.change_ground(edit left, [at(6, 17)], :toggle_gate)
  landscaping.remove_field(edit left, at(49, 35))
  landscaping.change_ground(edit left, [at(53, 24)], :clear)

  world = reloaded(left)
  field = world.plots[5].field
  expect world.farm.ground == left.farm.ground and fields_of(world) == fields_of(left)
  expect gates_of(world, 5) == [at(60, 26)]
  expect [at(6, 17), at(49, 35), at(53, 24)].map(cell => world.farm.ground_at(cell))
    == [Ground.hedge, :meadow, :meadow]
  expect field.cell(0, 0) == at(70, 36) and field.heading_of(0) == :west
  expect world.farm.machines == yard.bare_farm().machines
}

test "fields are sown oldest first, and one that the silos can't cover waits for a drill" {
  set_time_limit(240s)
  var left = home_farm.new()
  left.run(home_farm.opening_seconds)
  clear_all_fields(edit left)
  left.run(90)
  landscaping.add_field(edit left, at(46, 0), at(75, 43))
  landscaping.add_field(edit left, at(0, 0), at(19, 43))
  left.run(240)
  landscaping.add_field(edit left, at(19, 0), at(46, 16))

  var world = reloaded(left)
  expect fields_of(world) == fields_of(left)
  expect world.plots.map(plot => plot.stage is :sown(_)) == [true, true, false]
  expect world.farm.silos == 30_849 and world.farm.tally().standing == 211_452 + 117_699

  run_until(edit world, later => later.plots[2].stage is :sown(_))
  run_until(edit world, later => later.plots[2].stage is :stubble(_))
  expect world.plots[2].field.crop_cells().all(cell => world.farm.crop_at(cell) == 0)
}

test "a small field is sown even if an older one can't be" {
  var left = home_farm.new()
  clear_all_fields(edit left)
  for (corner, opposite) in [
    (at(0, 0), at(19, 43)), (at(19, 0), at(46, 16)), (at(46, 0), at(75, 43)),
    (at(25, 32), at(40, 41)),
  ] {
    add_stubble(edit left, corner, opposite)
  }

  expect reloaded(left).plots.map(plot => plot.stage is :sown(_)) == [true, true, false, true]
}

test "a field that was left without a gate has none, and waits for one while the rest are cut" {
  set_time_limit(240s)
  var left = home_farm.new()
  landscaping.change_ground(edit left, [at(30, 14), at(48, 11)], :toggle_gate)

  var world = reloaded(left), is_cut = List.filled(6, false)
  area = copy world.plots[1].field.area
  expect gates_of(world, 1).is_empty()
  for _ in 0..400 {
    world.run(1)
    expect not world.farm.machines.any(machine => area.has(machine.footprint.next))
    for k, plot in world.plots {
      if plot.stage is :stubble(_) { is_cut[k] = true }
    }
  }

  expect is_cut == [true, false, true, true, true, true]
  landscaping.change_ground(edit world, [at(30, 14)], :toggle_gate)
  expect yard.kind_of(await_worker(edit world, 1)) == :combine
}

test "whatever is drawn, the same land comes back, with all the grain and every machine in its bay" (
  seed: u32,
) {
  set_time_limit(600s)
  var rng = random.new(seed), left = home_farm.new()
  for _ in 0..20 {
    meddle(edit left, edit rng)
    left.run(1)
    if rng.choice(left.plots) is some(plot)
        and corners_beside(plot.field.area, edit rng) is some((a, b)) {
      landscaping.add_field(edit left, a, b) catch _ {}
    }

    world = reloaded(left)
    expect world.farm.ground == left.farm.ground and fields_of(world) == fields_of(left)
    expect world.farm.machines == yard.bare_farm().machines
    expect world.farm.crop.sum() + world.farm.silos == total_grain
  }
}

// Marks out a field's soil and hedge, whatever is there already.
fn with_field(take land: Land, corner: Cell, opposite: Cell) -> Land {
  area = Area.between(corner, opposite)
  land.fields.push(Outline { corner, opposite })
  for cell in area.cells() {
    land.ground[cell.index()] = if area.surrounds(cell) { :soil } else { :hedge }
  }

  land
}

test "land is refused if a field is over the yard, the pond or another field, or is too small" {
  (corner, opposite) = each(
    (at(28, 15), at(47, 27)),
    (at(45, 19), at(56, 27)),
    (at(17, 22), at(28, 28)),
    (at(54, 30), at(70, 38)),
    (at(54, 6), at(70, 14)),
    (at(52, 18), at(74, 4)),
    (at(60, 30), at(68, 38)),
    (at(60, 30), at(60, 30)),
  )
  expect with_field(Land.of(home_farm.new()), corner, opposite).new_world() is none
}

test "land with one more field is accepted just if that field could have been drawn" (seed: u32) {
  set_time_limit(240s)
  var rng = random.new(seed), world = home_farm.new()
  landscaping.remove_field(edit world, inside(world.plots[rng.below(6)]))
  for _ in 0..30 {
    neighbor = rng.choice(world.plots)?.field.area else return
    (a, b) = corners_beside(neighbor, edit rng) else continue
    could_draw = landscaping.field_refusal(world.farm, a, b) is none | some(:too_little_grain)
    expect (with_field(Land.of(world), a, b).new_world() is not none) == could_draw
  }
}

test "land with one cell changed is accepted just if a tool could have changed it" (seed: u32) {
  set_time_limit(240s)
  var rng = random.new(seed), world = home_farm.new()
  for (before, after) in Ground.all.map(
    ground => (ground, Ground.all[rng.below(Ground.all.size)])
  ) {
    cell = rng.choice(world.farm.cells_of(before)) else panic("the farm lacks some ground")
    var land = Land.of(world)
    land.ground[cell.index()] = after
    could_draw = before == after
      or (before is :meadow | :track | :wood and after is :meadow | :track)
      or (before is :hedge | :gate and after is :hedge | :gate)
    expect (land.new_world() is not none) == could_draw
  }
}

test "land is refused if it has a field's hedge and soil without the field, or the reverse" {
  home = Land.of(home_farm.new())
  outline = Outline { corner: at(58, 26), opposite: at(72, 38) }
  expect Land { ..home, fields: home.fields[1..] }.new_world() is none
  expect Land { ..home, fields: home.fields + [outline] }.new_world() is none
}

test "land is refused if it has a tree where the opening farm has none" {
  expect home_farm.untilled().farm.cells_of(:wood) == home_farm.new().farm.cells_of(:wood)
  var land = Land.of(home_farm.new())
  land.ground[at(65, 30).index()] = :wood
  expect land.new_world() is none
}

test "a new field's squad is at its limit, the opening farm's are 1, and each comes back" {
  var left = home_farm.new()
  landscaping.add_field(edit left, at(57, 24), at(75, 43))
  left.plots[0].squad_size = 3
  expect reloaded(left).plots.map(plot => plot.squad_size) == [3, 1, 1, 1, 1, 1, 2]
}

test "land is accepted just if each squad's size is within its field's limit" {
  (plot, limit) = each((0, 3), (1, 2), (5, 1))
  size = each(-1..=5)
  var land = Land.of(home_farm.new())
  land.fields[plot].squad_size = size
  expect (land.new_world() is not none) == (1 <= size <= limit)
}
