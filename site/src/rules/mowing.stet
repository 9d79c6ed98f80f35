// A combine's work, a tick at a time, and what it has to wait for.
import ./course { Course }
import ./fieldwork
import ./forecast
import ./formation
import ./machine { MachineId }
import ./traffic
import ./world { World }

pub const mowing_speed = 20

pub fn mow(edit world: World, id: MachineId, course: Course, step: Int) {
  // Rule 5. It doesn't go on into a cell of its row until that's ripe, and the row before is bare
  // from beside it to four cells farther on.
  claim if world.footprint(id) != old world.footprint(id)
      and old world.drivers[id].job == :working(course, step)
      and course.is_in_row(step) {
    (old world).growth[course.cell_at(step).index()].ripe_at <= old world.now
      and every ahead in 0..=4 {
        course.field.offset_at(step) + ahead >= course.field.length
          or (old world.farm).crop_at(
            course.field.level_with(step + ahead, course.row_at(step) - 1)
          ) == 0
      }
  }

  is_full = not has_room(world, id, course, step)
  may_go_on = not is_full
    and is_ripe(world, course, step)
    and not formation.must_wait(world, id)
    and traffic.has_way(edit world, id)
  edit driver = world.drivers[id]
  has_crossed = driver.roll(mowing_speed, may_go_on)
  driver.full_for = if is_full and driver.speed == 0 { driver.full_for + 1 } else { 0 }

  // A cell counts as standing until the header has been right across it.
  if world.drivers[id].remaining <= 0 { world.farm.cut(id) }
  if not has_crossed { return }

  fieldwork.take_step(edit world, id, course, step)
  if world.drivers[id].job is :working(_, next) and next < course.last_step() { return }
  world.drivers[id].stand_down()
  if course.ends_field() { world.set_stage(course.field, :stubble(world.now)) }
}

// A field is ready once a combine on its own would find each cell ripe, but a squad is quicker.
pub fn is_ripe(world: World, course: Course, step: Int) -> Bool {
  not course.is_in_row(step) or world.growth[course.cell_at(step).index()].ripe_at <= world.now
}

// The room that a combine will have left once it has cut the cell that it's in.
pub fn room_ahead(world: World, id: MachineId) -> Int {
  world.farm.machines[id].room() - world.farm.crop_at(world.footprint(id).cell)
}

fn has_room(world: World, id: MachineId, course: Course, step: Int) -> Bool {
  room_ahead(world, id) >= forecast.room_needed(course, world.farm.crop, step)
}
