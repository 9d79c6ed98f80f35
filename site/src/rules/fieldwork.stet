// Sends combines to ripe fields and seed drills to bare ones, and drives them up and down the rows.
import ./course { Course }
import ./crop { Growth, Plot, Stage, yield_at }
import ./driver { Job, Posting }
import ./field { Field }
import ./forecast
import ./formation
import ./grid { Cell, Heading }
import ./joining
import ./machine { Kind, MachineId, fleet_size }
import ./routes { Goal, Survey, cell_length }
import ./seed
import ./squads
import ./traffic
import ./world { World, ticks_per_second }

pub const mowing_speed = 20
pub const sowing_speed = 50

// Stubble lies for a while before it's sown again, and the new crop then takes a while to ripen.
const resting_ticks = 40 * ticks_per_second
const ripening_ticks = 60 * ticks_per_second

// Gives each field that's ready for a machine the nearest one that's free, and then fills the
// squads that are short. Both start with the field that has waited longest.
pub fn assign_fields(edit world: World) {
  var budget = seed.review_sowing(edit world), fruitless = List<(Kind, Survey)>()
  by_wait = world.plots.sorted_by(waiting => waiting.stage.waits_from())
  for plot in by_wait {
    kind = machine_needed(world, plot) else continue
    if squads.head_count(world, plot.field) > 0 { continue }
    if free_machines(world, kind).is_empty() { continue }
    if kind == :drill {
      budget.offer_seed(plot.field, () => send_first(edit world, kind, plot.field, edit fruitless))
    } else {
      send_first(edit world, kind, plot.field, edit fruitless)
    }
  }

  for plot in by_wait {
    if plot.stage is :sown(_) and squads.head_count(world, plot.field) > 0 {
      fill_squad(edit world, plot)
    }
  }
}

// Sends a machine to a field that has none, and returns false if none that's free has a way there.
// Fields that are cut off together need only one survey to show it, which is kept in `fruitless`.
fn send_first(
  edit world: World,
  kind: Kind,
  field: Field,
  edit fruitless: List<(Kind, Survey)>,
) -> ignorable Bool {
  start = field.cell_at(0)
  if fruitless.any(((sought, tried)) => sought == kind and tried.ticks_from(start) is not none) {
    return false
  }

  survey = Survey(world.farm, Goal { cells: [start] })
  if send_nearest(edit world, kind, Posting { field }, survey) { return true }
  fruitless.push((kind, survey))
  false
}

fn fill_squad(edit world: World, plot: Plot) {
  while squads.vacancy(world, plot) is some(pass)
      and not free_machines(world, :combine).is_empty() {
    survey = Survey(world.farm, joining.goal(world, plot.field, pass))
    if not send_nearest(edit world, :combine, Posting { field: plot.field, pass }, survey) { break }
  }

  squads.regroup(edit world, plot.field)
}

// Returns false if no machine that's free has a way there.
fn send_nearest(edit world: World, kind: Kind, posting: Posting, survey: Survey) -> Bool {
  drives = free_machines(world, kind)
    .filter_map(id => some((try survey.ticks_from(world.footprint(id).next), id)))
  (_, nearest) = drives.min() else return false
  traffic.send(edit world, nearest, :to_field(posting), survey)
}

fn free_machines(world: World, kind: Kind) -> List<MachineId> {
  world.ids_of(kind).filter(id => can_start_field(world, id))
}

fn machine_needed(world: World, plot: Plot) -> Kind? {
  // Stubble gets no rest if there's much of it, or the combines would soon have nothing to do.
  is_behind = world.plots.count(other => other.stage is :stubble(_)) > 2
  match plot.stage {
    :sown(ready) if world.now >= ready => :combine
    :stubble(since) if is_behind or world.now >= since + resting_ticks => :drill
    else => none
  }
}

// A combine that's more than half full from its last field goes to the silos first.
fn can_start_field(world: World, id: MachineId) -> Bool {
  machine = world.farm.machines[id]
  world.drivers[id].job is :idle | :parking and machine.grain <= machine.room()
}

// A squad's turns go from one end of the field to the other, so a latecomer only changes its goal
// once it's there.
pub fn drive_to_field(edit world: World, id: MachineId, posting: Posting) {
  (field, pass) = (posting.field, posting.pass)
  if posting.has_arrived or field.area.has(world.footprint(id).next) {
    (job, goal) =
      (Job.to_field(Posting { ..posting, has_arrived: true }), joining.goal(world, field, pass))
    world.drivers[id].job = job
    if world.drivers[id].goal != goal and not traffic.send_to(edit world, id, job, goal) {
      return world.drivers[id].stand_down()
    }
  }

  must_wait = formation.must_wait(world, id)
  if must_wait or not world.drivers[id].route.is_empty() {
    return traffic.follow_route(edit world, id, must_wait: must_wait)
  }

  squads.take_row(edit world, id, field, pass)
  course = squads.course_of(world, id)
  work(edit world, id, course, course.first_step())
}

// Works for one tick. `step` is the step of its course that the machine is about to take.
pub fn work(edit world: World, id: MachineId, course: Course, step: Int) {
  if world.farm.machines[id].kind == :drill {
    sow(edit world, id, course, step)
  } else if course.field.offset_at(step) == course.field.length {
    // Its next row is settled as it turns, so the plan has to be up to date.
    formation.break_standoff(edit world, course.field)
    squads.regroup(edit world, course.field)
    mow(edit world, id, squads.course_of(world, id), step)
  } else {
    mow(edit world, id, course, step)
  }
}

// A drill waits if another machine is on the cell that it's sowing, or if the silos have run out.
// It passes over any cell that's sown already.
fn sow(edit world: World, id: MachineId, course: Course, step: Int) {
  // No cell is sown twice, and so none has its ripening put off.
  claim every sown: Cell {
    if (old world.farm).crop_at(sown) > 0 {
      world.farm.crop_at(sown) == (old world.farm).crop_at(sown)
        and world.growth.get(sown.index()) == (old world.growth).get(sown.index())
    }
  }

  cell = world.footprint(id).cell
  needs_seed = course.is_in_row(step - 1) and world.farm.crop_at(cell) == 0
  may_go_on = (not needs_seed or can_sow(world, cell)) and traffic.has_way(edit world, id)
  if not world.drivers[id].roll(sowing_speed, may_go_on) { return }

  if needs_seed {
    world.farm.sow(cell, yield_at(cell))
    world.growth[cell.index()] = Growth { sown_at: world.now, ripe_at: world.now + ripening_ticks }
  }

  take_step(edit world, id, course, step)
  if step + 1 == course.last_step() {
    world.drivers[id].stand_down()
    end_sowing(edit world, course.field)
  }
}

fn can_sow(world: World, cell: Cell) -> Bool {
  world.farm.can_sow(cell, yield_at(cell))
    and world.farm.machines.count(machine => machine.footprint.covers(cell)) == 1
}

// The field is now left to ripen, and then cut.
pub fn end_sowing(edit world: World, field: Field) {
  stage = Stage.sown(ready_at(world, field))
  world.set_stage(field, stage)
}

// The first tick at which a combine could start a field, and find each cell ripe when it got there.
pub fn ready_at(world: World, field: Field) -> Int {
  var latest = world.now
  for k, cell in field.crop_cells() {
    latest = max(latest, world.growth[cell.index()].ripe_at - k * cell_length / mowing_speed)
  }

  latest
}

fn mow(edit world: World, id: MachineId, course: Course, step: Int) {
  // Rule 9. It doesn't go on into a cell of its row until that's ripe, and the row before is bare
  // from beside it to four cells farther on.
  claim if world.footprint(id) != old world.footprint(id)
      and old world.drivers[id].job == :working(course, step)
      and course.is_in_row(step) {
    (old world).growth[course.cell_at(step).index()].ripe_at <= old world.now
      and every ahead in 0..=4 {
        course.field.offset_at(step) + ahead >= course.field.length
          or (old world.farm).crop_at(
            course.field.level_with(step + ahead, course.row_at(step) - 1)
          ) == 0
      }
  }

  is_full = not has_room(world, id, course, step)
  may_go_on = not is_full
    and is_ripe(world, course, step)
    and not formation.must_wait(world, id)
    and traffic.has_way(edit world, id)
  edit driver = world.drivers[id]
  has_crossed = driver.roll(mowing_speed, may_go_on)
  driver.full_for = if is_full and driver.speed == 0 { driver.full_for + 1 } else { 0 }

  // A cell counts as standing until the header has been right across it.
  if world.drivers[id].remaining <= 0 { world.farm.cut(id) }
  if not has_crossed { return }

  take_step(edit world, id, course, step)
  if world.drivers[id].job is :working(_, next) and next < course.last_step() { return }
  world.drivers[id].stand_down()
  if course.ends_field() { world.set_stage(course.field, :stubble(world.now)) }
}

// A field is ready once a combine on its own would find each cell ripe, but a squad is quicker.
pub fn is_ripe(world: World, course: Course, step: Int) -> Bool {
  not course.is_in_row(step) or world.growth[course.cell_at(step).index()].ripe_at <= world.now
}

// The room that a combine will have left once it has cut the cell that it's in.
pub fn room_ahead(world: World, id: MachineId) -> Int {
  world.farm.machines[id].room() - world.farm.crop_at(world.footprint(id).cell)
}

fn has_room(world: World, id: MachineId, course: Course, step: Int) -> Bool {
  room_ahead(world, id) >= forecast.room_needed(course, world.farm.crop, step)
}

// A step along the headland isn't over until the machine has come to its row.
fn take_step(edit world: World, id: MachineId, course: Course, step: Int) {
  from = world.footprint(id).next
  next = if from == course.cell_at(step) { step + 1 } else { step }
  drive_in_field(edit world, id, from.heading_to(course.cell_at(next)))
  world.drivers[id].job = :working(course, next)
}

fn drive_in_field(edit world: World, id: MachineId, heading: Heading) {
  to = world.footprint(id).next.neighbor(heading) else panic("a machine drove off the map")
  world.farm.drive_in_row(id, to)
  world.drivers[id].remaining += traffic.crossing_length(world.footprint(id))
}

// No route starts in standing crop, so a combine or a drill that has lost its job there first
// drives over it to bare ground.
pub fn leave_crop(edit world: World, id: MachineId) {
  claim world.farm.crop == old world.farm.crop

  footprint = world.footprint(id)
  if world.farm.crop_at(footprint.next) == 0 { return world.drivers[id].stand_down() }
  may_go_on = traffic.has_way(edit world, id)
  if not world.drivers[id].roll(mowing_speed, may_go_on) { return }

  way_out = Heading.all.min_by(
    heading => crop_ahead(world, footprint.next, heading) + footprint.heading().turn_to(heading)
  )
  drive_in_field(edit world, id, way_out else panic("there are no headings"))
}

// How many cells of crop there are in a line, before the first that's bare.
fn crop_ahead(world: World, from: Cell, heading: Heading) -> Int {
  var count = 0, cell = from
  while world.farm.crop_at(cell) > 0 {
    cell = cell.neighbor(heading) else panic("a field has no headland")
    count += 1
  }

  count
}
