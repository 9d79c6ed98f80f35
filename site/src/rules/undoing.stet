// Takes back a Clear, given the world as it was just before. Nothing else may have changed the land
// since, so wherever the ground differs, that Clear is why.
import ./crop { Plot }
import ./farm { Farm }
import ./grid { Cell, cell_count }
import ./land { Land }
import ./landscaping { Refusal }
import ./machine { Machine, fleet_size }
import ./world { World }

spec fn comes_back(farm: Farm, before: Farm, cell: Cell) -> Bool {
  farm.ground_at(cell) != before.ground_at(cell)
}

spec fn has_crop_back(cleared: Farm, after: Farm, before: Farm) -> Bool {
  every cell: Cell {
    after.crop_at(cell)
      == cleared.crop_at(cell)
        + (if comes_back(cleared, before, cell) { before.crop_at(cell) } else { 0 })
  }
}

spec fn is_blocked(farm: Farm, before: Farm, cell: Cell) -> Bool {
  comes_back(farm, before, cell) and any machine in farm.machines {
    machine.footprint.covers(cell)
      and (before.ground_at(cell) is :hedge | :wood | :water | :building
        or (machine.kind == :cart and before.crop_at(cell) > 0))
  }
}

// The crop that's to come back in the first `count` cells.
spec fn crop_due(farm: Farm, before: Farm, count: Int) -> Int {
  require 0 <= count <= cell_count

  if count == 0 { return 0 }
  crop_due(farm, before, count - 1)
    + (if farm.ground[count - 1] != before.ground[count - 1] { before.crop[count - 1] } else { 0 })
}

proof fn crop_due_grows(farm: Farm, before: Farm, fewer: Int, more: Int) {
  require 0 <= fewer <= more <= cell_count
  claim crop_due(farm, before, fewer) <= crop_due(farm, before, more)

  if fewer < more { crop_due_grows(farm, before, fewer, more - 1) }
}

spec fn must_refuse(farm: Farm, before: Farm) -> Bool {
  crop_due(farm, before, cell_count) > farm.silos
    or any cell: Cell { is_blocked(farm, before, cell) }
}

// Clearing leaves `growth` alone, so the crop ripens when it would have.
pub fn undo_clear(edit world: World, before: World) {
  // Rule 9.
  claim if succeeds { Land.of(world) == Land.of(before) }

  // Only the ground that comes back gains crop, and it gains just what it had.
  claim if succeeds { has_crop_back(old world.farm, world.farm, before.farm) }
  claim world.growth == old world.growth

  // Time doesn't go back, and no machine is moved.
  claim world.now == old world.now and world.farm.machines == old world.farm.machines

  // It's only refused when it has to be, and then nothing changes.
  claim fails == must_refuse(old world.farm, before.farm)
  claim if fails { identical(world, old world) }

  restore_cells(edit world.farm, before.farm)
  world.plots = before.plots.map(was => restored_plot(world, was))
  landscaping.replan(edit world)
  for id in 0..fleet_size {
    if world.farm.crop_at(world.footprint(id).next) > 0 and world.drivers[id].job == :idle {
      world.drivers[id].job = :leaving_crop
    }
  }
}

fn restore_cells(edit farm: Farm, before: Farm) {
  claim fails == must_refuse(old farm, before)
  claim if fails { identical(farm, old farm) }
  claim if succeeds {
    farm.ground == before.ground and has_crop_back(old farm, farm, before)
  }

  claim farm.machines == old farm.machines

  if refusal_for(farm, before) is some(refusal) { fail refusal }
  for index, ground in before.ground {
    invariant farm.silos == old farm.silos - crop_due(old farm, before, index)
    invariant every k in 0..cell_count {
      farm.ground[k] == if k < index { before.ground[k] } else { (old farm).ground[k] }
    }

    invariant every k in 0..cell_count {
      is_back = k < index and (old farm).ground[k] != before.ground[k]
      farm.crop[k] == (old farm).crop[k] + (if is_back { before.crop[k] } else { 0 })
    }

    if farm.ground[index] == ground { continue }
    proof crop_due_grows(old farm, before, index + 1, cell_count)
    farm.set_ground(Cell.from_index(index), ground)
    farm.sow(Cell.from_index(index), before.crop[index])
  }
}

fn refusal_for(farm: Farm, before: Farm) -> Refusal? {
  claim (result is not none) == must_refuse(farm, before)

  var grain_needed = 0
  for index, ground in before.ground {
    invariant every cell: Cell {
      if cell.index() < index { not is_blocked(farm, before, cell) }
    }

    if farm.ground[index] == ground { continue }
    if farm.machines.any(machine => is_in_the_way(machine, before, Cell.from_index(index))) {
      return :machine_in_the_way
    }

    grain_needed += before.crop[index]
  }

  if grain_needed > farm.silos { :too_little_grain } else { none }
}

// No machine could drive on from a hedge or a tree, and a cart may not be in the crop.
fn is_in_the_way(machine: Machine, before: Farm, cell: Cell) -> Bool {
  machine.footprint.covers(cell)
    and (before.ground_at(cell).top_speed == 0
      or (machine.kind == :cart and before.crop_at(cell) > 0))
}

// The fields that weren't cleared have moved on since.
fn restored_plot(world: World, was: Plot) -> Plot {
  kept = world.plots.first_where(plot => plot.field == was.field)
  Plot { ..was, stage: kept?.stage else was.stage }
}
