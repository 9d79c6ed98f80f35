// Sends combines to ripe fields and seed drills to bare ones, and drives them up and down the rows.
import ./course { Course }
import ./crop { Growth, Plot, Stage, seed_for, yield_at }
import ./farm { total_grain }
import ./field { Field }
import ./forecast
import ./grid { Cell }
import ./machine { Kind, MachineId, fleet_size }
import ./routes { Goal, Survey, cell_length }
import ./traffic
import ./world { World, ticks_per_second }

pub const mowing_speed = 20
pub const sowing_speed = 50

// Stubble lies for a while before it's sown again, and the new crop then takes a while to ripen.
const resting_ticks = 40 * ticks_per_second
const ripening_ticks = 60 * ticks_per_second

// Gives each field that's ready for a machine the nearest one that's free, starting with the field
// that has waited longest.
pub fn assign_fields(edit world: World) {
  // Fields that are cut off together need only one survey to show it.
  var fruitless = List<(Kind, Survey)>()
  for plot in world.plots.sorted_by(waiting => waiting.stage.waits_from()) {
    kind = machine_needed(world, plot) else continue
    if world.drivers.any(driver => driver.job.field() == plot.field) { continue }
    free = world.ids_of(kind).filter(id => can_start_field(world, id))
    if free.is_empty() or (kind == :drill and not has_seed_for(world, plot.field)) { continue }

    start = plot.field.cell_at(0)
    if fruitless.any(((sought, tried)) => sought == kind and tried.ticks_from(start) is not none) {
      continue
    }

    survey = Survey(world.farm, Goal { cells: [start] })
    drives = free.filter_map(id => some((try survey.ticks_from(world.footprint(id).next), id)))
    if drives.min() is some((_, nearest)) {
      traffic.send(edit world, nearest, :to_field(plot.field), survey)
    } else {
      fruitless.push((kind, survey))
    }
  }
}

fn machine_needed(world: World, plot: Plot) -> Kind? {
  // Stubble gets no rest if there's much of it, or the combines would soon have nothing to do.
  is_behind = world.plots.count(other => other.stage is :stubble(_)) > 2
  match plot.stage {
    :sown(ready) if world.now >= ready => :combine
    :stubble(since) if is_behind or world.now >= since + resting_ticks => :drill
    else => none
  }
}

// Seed only comes back once its whole field has been sown and cut. So if the drills started on more
// than the farm's grain would cover, they could wait for each other forever.
fn has_seed_for(world: World, field: Field) -> Bool {
  being_sown = world.ids_of(:drill).filter_map(id => world.drivers[id].job.field())
  being_sown.sum(seed_for) + seed_for(field) <= total_grain
}

// A combine that's more than half full from its last field goes to the silos first.
fn can_start_field(world: World, id: MachineId) -> Bool {
  machine = world.farm.machines[id]
  world.drivers[id].job is :idle | :parking and machine.grain <= machine.room()
}

pub fn drive_to_field(edit world: World, id: MachineId, field: Field) {
  if world.drivers[id].route.is_empty() {
    course = Course.whole(field)
    (world.drivers[id].job, world.drivers[id].goal) = (:working(course, 0), none)
    work(edit world, id, course, 0)
  } else {
    traffic.follow_route(edit world, id)
  }
}

// Works for one tick. `step` is the step of its course that the machine is about to take.
pub fn work(edit world: World, id: MachineId, course: Course, step: Int) {
  if world.farm.machines[id].kind == :drill {
    sow(edit world, id, course, step)
  } else {
    mow(edit world, id, course, step)
  }
}

// A drill waits if another machine is on the cell that it's sowing, or if the silos have run out.
fn sow(edit world: World, id: MachineId, course: Course, step: Int) {
  cell = world.footprint(id).cell
  needs_seed = course.is_in_row(step - 1)
  may_go_on = (not needs_seed or can_sow(world, cell)) and traffic.has_way(edit world, id)
  if not world.drivers[id].roll(sowing_speed, may_go_on) { return }

  if needs_seed {
    world.farm.sow(cell, yield_at(cell))
    world.growth[cell.index()] = Growth { sown_at: world.now, ripe_at: world.now + ripening_ticks }
  }

  take_step(edit world, id, course, step + 1)
  if step + 1 == course.last_step() {
    stage = Stage.sown(ready_at(world, course.field))
    finish_field(edit world, id, course.field, stage)
  }
}

fn can_sow(world: World, cell: Cell) -> Bool {
  world.farm.can_sow(cell, yield_at(cell))
    and world.farm.machines.count(machine => machine.footprint.covers(cell)) == 1
}

// The first tick at which a combine could start a field, and find each cell ripe when it got there.
pub fn ready_at(world: World, field: Field) -> Int {
  var latest = world.now
  for k, cell in field.crop_cells() {
    latest = max(latest, world.growth[cell.index()].ripe_at - k * cell_length / mowing_speed)
  }

  latest
}

fn mow(edit world: World, id: MachineId, course: Course, step: Int) {
  is_full = not has_room(world, id, course, step)
  may_go_on = not is_full and traffic.has_way(edit world, id)
  edit driver = world.drivers[id]
  has_crossed = driver.roll(mowing_speed, may_go_on)
  driver.full_for = if is_full and driver.speed == 0 { driver.full_for + 1 } else { 0 }

  // A cell counts as standing until the header has been right across it.
  if world.drivers[id].remaining <= 0 { world.farm.cut(id) }
  if not has_crossed { return }

  take_step(edit world, id, course, step + 1)
  if step + 1 == course.last_step() {
    finish_field(edit world, id, course.field, :stubble(world.now))
  }
}

// The room that a combine will have left once it has cut the cell that it's in.
pub fn room_ahead(world: World, id: MachineId) -> Int {
  world.farm.machines[id].room() - world.farm.crop_at(world.footprint(id).cell)
}

fn has_room(world: World, id: MachineId, course: Course, step: Int) -> Bool {
  room_ahead(world, id) >= forecast.room_needed(course, world.farm.crop, step)
}

fn take_step(edit world: World, id: MachineId, course: Course, step: Int) {
  world.farm.drive_in_row(id, course.cell_at(step))
  world.drivers[id].remaining += traffic.crossing_length(world.footprint(id))
  world.drivers[id].job = :working(course, step)
}

fn finish_field(edit world: World, id: MachineId, field: Field, stage: Stage) {
  world.drivers[id].stand_down()
  for edit plot in world.plots {
    if plot.field == field { plot.stage = stage }
  }
}
