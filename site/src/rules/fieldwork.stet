// Sends combines to the fields that are ripe, and drives them up and down the rows.
import ./crop { Plot }
import ./field { Field }
import ./forecast
import ./machine { Kind, MachineId, fleet_size }
import ./routes { Goal, Survey }
import ./traffic
import ./world { World }

pub const mowing_speed = 22

// Gives each field that's ready for a machine the nearest one that's free.
pub fn assign_fields(edit world: World) {
  for plot in copy world.plots {
    kind = machine_needed(plot, world.now) else continue
    if world.drivers.any(driver => driver.job.field() == plot.field) { continue }
    free = world.ids_of(kind).filter(id => can_start_field(world, id))
    if free.is_empty() { continue }

    survey = Survey(world.farm, Goal { cells: [plot.field.cell_at(0)] })
    drives = free.filter_map(id => some((try survey.ticks_from(world.footprint(id).next), id)))
    (_, nearest) = drives.min() else continue
    traffic.send(edit world, nearest, :to_field(plot.field), survey)
  }
}

fn machine_needed(plot: Plot, now: Int) -> Kind? {
  match plot.stage {
    :sown(ripe_at) if now >= ripe_at => :combine
    else => none
  }
}

// A combine that's more than half full from its last field goes to the silos first.
fn can_start_field(world: World, id: MachineId) -> Bool {
  machine = world.farm.machines[id]
  world.drivers[id].job is :idle | :parking and machine.grain <= machine.room()
}

pub fn drive_to_field(edit world: World, id: MachineId, field: Field) {
  if world.drivers[id].route.is_empty() {
    (world.drivers[id].job, world.drivers[id].goal) = (:working(field, 0), none)
    work(edit world, id, field, 0)
  } else {
    traffic.follow_route(edit world, id)
  }
}

// Works for one tick. `step` is the step of the field's course that the machine is about to take.
pub fn work(edit world: World, id: MachineId, field: Field, step: Int) {
  may_go_on = has_room(world, id, field, step) and traffic.has_way(edit world, id)
  has_crossed = world.drivers[id].roll(mowing_speed, may_go_on)

  // A cell counts as standing until the header has been right across it.
  if world.drivers[id].remaining <= 0 { world.farm.cut(id) }
  if has_crossed { take_step(edit world, id, field, step + 1) }
}

// The room that a combine will have left once it has cut the cell that it's in.
pub fn room_ahead(world: World, id: MachineId) -> Int {
  world.farm.machines[id].room() - world.farm.crop_at(world.footprint(id).cell)
}

fn has_room(world: World, id: MachineId, field: Field, step: Int) -> Bool {
  room_ahead(world, id) >= forecast.room_needed(field, world.farm.crop, step)
}

fn take_step(edit world: World, id: MachineId, field: Field, step: Int) {
  world.farm.drive_in_row(id, field.cell_at(step))
  world.drivers[id].remaining += traffic.crossing_length(world.footprint(id))
  world.drivers[id].job = :working(field, step)
  if step == field.last_step() { finish_field(edit world, id, field) }
}

fn finish_field(edit world: World, id: MachineId, field: Field) {
  world.drivers[id].stand_down()
  for edit plot in world.plots {
    if plot.field == field { plot.stage = :stubble(world.now) }
  }
}
