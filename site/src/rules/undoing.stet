// Takes back a Clear, given the world as it was just before. Nothing else may have changed the land
// since, so wherever the ground differs, that Clear is why.
import ./crop { Plot, Stage }
import ./farm { Farm }
import ./fieldwork
import ./grid { Cell, whole_map }
import ./landscaping { Refusal }
import ./machine { Machine, fleet_size }
import ./world { World }

// Clearing leaves `growth` alone, so the crop ripens when it would have.
pub fn undo_clear(edit world: World, before: World) {
  restore_cells(edit world.farm, before.farm)
  world.plots = before.plots.map(was => restored_plot(world, was))
  landscaping.replan(edit world)
  for id in 0..fleet_size {
    if world.farm.crop_at(world.footprint(id).next) > 0 and world.drivers[id].job == :idle {
      world.drivers[id].job = :leaving_crop
    }
  }
}

fn restore_cells(edit farm: Farm, before: Farm) {
  cleared = whole_map.cells().filter(cell => farm.ground_at(cell) != before.ground_at(cell))
  if cleared.any(cell => farm.machines.any(machine => is_in_the_way(machine, before, cell))) {
    fail Refusal.machine_in_the_way
  }

  if cleared.sum(cell => before.crop_at(cell)) > farm.silos { fail Refusal.too_little_grain }
  for cell in cleared {
    farm.set_ground(cell, before.ground_at(cell))
    farm.sow(cell, before.crop_at(cell))
  }
}

// No machine could drive on from a hedge or a tree, and a cart may not be in the crop.
fn is_in_the_way(machine: Machine, before: Farm, cell: Cell) -> Bool {
  machine.footprint.covers(cell)
    and (before.ground_at(cell).top_speed == 0
      or (machine.kind == :cart and before.crop_at(cell) > 0))
}

fn restored_plot(world: World, was: Plot) -> Plot {
  Plot { ..was, stage: restored_stage(world, was) }
}

fn restored_stage(world: World, was: Plot) -> Stage {
  // The fields that weren't cleared have moved on since.
  if world.plots.first_where(plot => plot.field == was.field) is some(kept) { return kept.stage }

  // The drills may have started on others that now need this one's grain, so it's cut as it stands.
  if fieldwork.is_part_sown(world, was) and not fieldwork.has_seed_for(world, was.field) {
    return :sown(fieldwork.ready_at(world, was.field))
  }

  was.stage
}
