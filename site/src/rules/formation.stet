// When a combine has to wait for a squad mate. Unlike other traffic, it never squeezes past one.
//
// The headland is one cell wide, so a squad goes round each turn in single file and in order. That
// way a combine only ever waits for one that's ahead of it, or for a row to be cut.
import ./course { Course }
import ./field { Field }
import ./grid { Cell }
import ./machine { Footprint, MachineId }
import ./squads
import ./world { World }

const least_gap = 4

// A combine's tail is off the headland once this many cells of its row are behind its next.
const cells_to_clear_headland = 3

pub fn must_wait(world: World, id: MachineId) -> Bool {
  match world.drivers[id].job {
    :working(course, step) =>
      not has_bare_lane(world, course, step) or waits_in_file(world, id, course, step)
    :to_field(field) => waits_on_the_way(world, id, field)
    else => false
  }
}

// Whether the row before has been cut, from beside a step to `least_gap` cells farther on.
fn has_bare_lane(world: World, course: Course, step: Int) -> Bool {
  if not course.is_in_row(step) { return true }
  (field, lane) = (course.field, course.row_at(step) - 1)
  for ahead in 0..=min(least_gap, field.length - 1 - field.offset_at(step)) {
    if world.farm.crop_at(field.level_with(step + ahead, lane)) > 0 { return false }
  }

  true
}

fn waits_in_file(world: World, id: MachineId, course: Course, step: Int) -> Bool {
  if course.is_in_row(step) { return false }
  field = course.field
  places = squads.at_work(world, field)
  ahead = places[..places.find_where(place => place.id == id) else panic("it isn't at work")]
  if ahead.any(mate => world.footprint(mate.id).covers(world.footprint(id).next)) { return true }
  if field.offset_at(step) < field.length { return false }

  // It's at the end of its row. One that's leaving lets the rest get off the headland first, since
  // its way home may be through them. The leader waits for any that have yet to join this pass.
  is_leaving = course.row_in(field.pass_at(step) + 1) is none
  places.any(mate => mate.row < course.row_at(step))
    or (is_leaving and ahead.any(mate => mate.offset < cells_to_clear_headland))
    or (ahead.is_empty() and not squads.on_the_way(world, field).is_empty())
}

// If a squad has only a mate to wait for, and that's waiting for the squad, the mate gives up.
pub fn break_standoff(edit world: World, field: Field) {
  if squads.at_work(world, field).any(place => place.offset != field.length) { return }
  for id in squads.on_the_way(world, field) {
    if must_wait(world, id) { world.drivers[id].stand_down() }
  }
}

fn waits_on_the_way(world: World, id: MachineId, field: Field) -> Bool {
  (places, coming) = (squads.at_work(world, field), squads.on_the_way(world, field))
  mine = world.footprint(id)
  if world.drivers[id].route.is_empty() {
    return places.any(
      mate => [mine.tail, mine.last, mine.cell, mine.next].any(
        cell => world.footprint(mate.id).covers(cell)
      )
    )
  }

  // Two that are on their way, and are each in the other's, are left to pass as any traffic does.
  places.any(mate => is_under(world.footprint(mate.id), mine.next))
    or coming.any(
      mate => is_behind(world, id, mate) and not is_queued(world, mate, id, coming, coming.size)
    )
}

fn is_under(footprint: Footprint, cell: Cell) -> Bool {
  cell == footprint.cell or cell == footprint.last or cell == footprint.tail
}

fn is_behind(world: World, id: MachineId, other: MachineId) -> Bool {
  (next, theirs) = (world.footprint(id).next, world.footprint(other))
  id != other and (next == theirs.cell or next == theirs.last)
}

// Whether a combine is behind `front`, with fewer than `most` of its mates between them.
fn is_queued(world: World, id: MachineId, front: MachineId, mates: [MachineId], most: Int) -> Bool {
  most > 0
    and mates.any(
      mate => is_behind(world, id, mate)
        and (mate == front or is_queued(world, mate, front, mates, most - 1))
    )
}
