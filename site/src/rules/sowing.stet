// A drill's work, a tick at a time, and when the crop that it sows will be ready.
import ./course { Course }
import ./crop { Growth, Stage, yield_at }
import ./field { Field }
import ./fieldwork
import ./grid { Cell }
import ./machine { MachineId }
import ./mowing { mowing_speed }
import ./routes { cell_length }
import ./traffic
import ./world { World, ticks_per_second }

pub const sowing_speed = 50
const ripening_ticks = 60 * ticks_per_second

// A drill waits if another machine is on the cell that it's sowing, or if the silos have run out.
// It passes over any cell that's sown already.
pub fn sow(edit world: World, id: MachineId, course: Course, step: Int) {
  // No cell is sown twice, and so none has its ripening put off.
  claim every sown: Cell {
    if (old world.farm).crop_at(sown) > 0 {
      world.farm.crop_at(sown) == (old world.farm).crop_at(sown)
        and world.growth.get(sown.index()) == (old world.growth).get(sown.index())
    }
  }

  cell = world.footprint(id).cell
  needs_seed = course.is_in_row(step - 1) and world.farm.crop_at(cell) == 0
  may_go_on = (not needs_seed or can_sow(world, cell)) and traffic.has_way(edit world, id)
  if not world.drivers[id].roll(sowing_speed, may_go_on) { return }

  if needs_seed {
    world.farm.sow(cell, yield_at(cell))
    world.growth[cell.index()] = Growth { sown_at: world.now, ripe_at: world.now + ripening_ticks }
  }

  fieldwork.take_step(edit world, id, course, step)
  if step + 1 == course.last_step() {
    world.drivers[id].stand_down()
    end_sowing(edit world, course.field)
  }
}

fn can_sow(world: World, cell: Cell) -> Bool {
  world.farm.can_sow(cell, yield_at(cell))
    and world.farm.machines.count(machine => machine.footprint.covers(cell)) == 1
}

// The field is now left to ripen, and then cut.
pub fn end_sowing(edit world: World, field: Field) {
  stage = Stage.sown(ready_at(world, field))
  world.set_stage(field, stage)
}

// The first tick at which a combine could start a field, and find each cell ripe when it got there.
pub fn ready_at(world: World, field: Field) -> Int {
  var latest = world.now
  for k, cell in field.crop_cells() {
    latest = max(latest, world.growth[cell.index()].ripe_at - k * cell_length / mowing_speed)
  }

  latest
}
