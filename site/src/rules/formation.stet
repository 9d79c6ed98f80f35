// When a combine has to wait for a squad mate. Unlike other traffic, it never squeezes past one.
//
// The headland is one cell wide, so a squad goes round each turn in single file and in order. That
// way a combine only ever waits for one that's ahead of it, or for a row to be cut.
import ./course { Course }
import ./field { Field }
import ./grid { Area, Cell }
import ./machine { Footprint, MachineId }
import ./squads { Place }
import ./world { World }

const least_gap = 4

// A combine's tail is off the headland once this many cells of its row are behind its next.
const cells_to_clear_headland = 3

pub fn must_wait(world: World, id: MachineId) -> Bool {
  match world.drivers[id].job {
    :working(course, step) => not has_bare_lane(world, course, step)
      or is_too_near_mate(world, course, step)
      or waits_in_file(world, id, course, step)
    :to_field(posting) => waits_on_the_way(world, id, posting.field, posting.pass)
    else => false
  }
}

pub fn is_held_up(world: World, id: MachineId) -> Bool {
  world.drivers[id].speed == 0 and world.drivers[id].full_for == 0 and must_wait(world, id)
}

// Whether a combine should wait in line for another, and not look for a way round. That's a squad
// mate that has yet to get into its row.
pub fn lines_up_with(world: World, id: MachineId, other: MachineId) -> Bool {
  field = world.drivers[id].job.field() else return false
  match world.drivers[other].job {
    :to_field(posting) => posting.field == field
    :working(course, step) =>
      course.field == field and field.offset_at(step) < cells_to_clear_headland
    else => false
  }
}

// Whether the row before has been cut, from beside a step to `least_gap` cells farther on.
fn has_bare_lane(world: World, course: Course, step: Int) -> Bool {
  if not course.is_in_row(step) { return true }
  (field, lane) = (course.field, course.row_at(step) - 1)
  for ahead in 0..=min(least_gap, field.length - 1 - field.offset_at(step)) {
    if world.farm.crop_at(field.level_with(step + ahead, lane)) > 0 { return false }
  }

  true
}

// After an undo, a mate may be passing over a row that's bare already. It gets the same room as if
// it were cutting.
fn is_too_near_mate(world: World, course: Course, step: Int) -> Bool {
  if not course.is_in_row(step) { return false }
  field = course.field
  for mate in world.drivers {
    :working(theirs, their_step) = mate.job else continue
    if theirs.field != field or theirs.row_at(their_step) != course.row_at(step) - 1 { continue }
    cells_done = field.offset_at(their_step) - (if mate.remaining > 0 { 1 } else { 0 })
    is_same_pass = field.pass_at(their_step) == field.pass_at(step)
    return cells_done < field.length
      and (not is_same_pass or cells_done <= field.offset_at(step) + least_gap)
  }

  false
}

fn waits_in_file(world: World, id: MachineId, course: Course, step: Int) -> Bool {
  if course.is_in_row(step) { return false }
  field = course.field
  places = squads.at_work(world, field)
  ahead = places[..places.find_where(place => place.id == id) else panic("it isn't at work")]
  if ahead.any(mate => world.footprint(mate.id).covers(world.footprint(id).next)) { return true }
  if field.offset_at(step) < field.length { return false }

  // It's at the end of its row. One that's leaving lets the rest get off the headland first, since
  // its way home may be through them.
  is_leaving = course.row_in(field.pass_at(step) + 1) is none
  places.any(mate => mate.row < course.row_at(step))
    or (is_leaving and ahead.any(mate => mate.offset < cells_to_clear_headland))
    or (ahead.is_empty() and awaits_newcomer(world, field, field.pass_at(step)))
}

// The leader doesn't turn until all that are due in this pass have joined it, and any others that
// are in the field have pulled up.
fn awaits_newcomer(world: World, field: Field, pass: Int) -> Bool {
  squads.on_the_way(world, field)
    .any(mate => mate.pass <= pass or (mate.has_arrived and not must_wait(world, mate.id)))
}

// If a squad has only newcomers to wait for, and they're all waiting for the squad, those that were
// due in this pass give up.
pub fn break_standoff(edit world: World, field: Field) {
  (places, coming) = (squads.at_work(world, field), squads.on_the_way(world, field))
  if places.any(place => place.offset != field.length) { return }
  if not coming.all(mate => must_wait(world, mate.id)) { return }
  for mate in coming {
    if mate.pass <= places[0].pass { world.drivers[mate.id].stand_down() }
  }
}

fn waits_on_the_way(world: World, id: MachineId, field: Field, pass: Int) -> Bool {
  (places, mine) = (squads.at_work(world, field), world.footprint(id))

  // It may only take a row once it's clear of all those that it will be behind.
  if world.drivers[id].route.is_empty() {
    return not squads.have_turned(places, pass)
      or places.any(
        mate => [mine.tail, mine.last, mine.cell, mine.next].any(
          cell => world.footprint(mate.id).covers(cell) or is_still_to_pass(field, mate, cell)
        )
      )
  }

  if places.any(
    mate => is_under(world.footprint(mate.id), mine.next)
      or is_in_turn(world, mate, places[0].pass, mine.next)
  ) {
    return true
  }

  // Two that are on their way, and are each in the other's, are left to pass as any traffic does.
  coming = squads.on_the_way(world, field).map(mate => mate.id)
  coming.any(
    mate => is_behind(world, id, mate) and not is_queued(world, mate, id, coming, coming.size)
  )
}

// Whether a cell is on the headland that a combine has still to cross to get into the leader's
// pass.
fn is_in_turn(world: World, place: Place, pass: Int, cell: Cell) -> Bool {
  if place.pass == pass and place.offset >= 0 { return false }
  course = squads.course_of(world, place.id)
  step = course.field.first_step_of(pass)
  from = if place.pass == pass { world.footprint(place.id).next } else { course.cell_at(step - 1) }
  Area.between(from, course.cell_at(step)).has(cell)
}

// Whether a cell is in the part of its row that a combine has yet to come to. A newcomer can only
// be there after an undo, when that may be bare.
fn is_still_to_pass(field: Field, place: Place, cell: Cell) -> Bool {
  start = field.first_step_of(place.pass) + 1
  (from, to) = (start + max(place.offset, 0), start + field.length - 1)
  from <= to
    and Area.between(field.level_with(from, place.row), field.level_with(to, place.row)).has(cell)
}

fn is_under(footprint: Footprint, cell: Cell) -> Bool {
  cell == footprint.cell or cell == footprint.last or cell == footprint.tail
}

fn is_behind(world: World, id: MachineId, other: MachineId) -> Bool {
  (next, theirs) = (world.footprint(id).next, world.footprint(other))
  id != other and (next == theirs.cell or next == theirs.last)
}

// Whether a combine is behind `front`, with fewer than `most` of its mates between them.
fn is_queued(world: World, id: MachineId, front: MachineId, mates: [MachineId], most: Int) -> Bool {
  most > 0
    and mates.any(
      mate => is_behind(world, id, mate)
        and (mate == front or is_queued(world, mate, front, mates, most - 1))
    )
}
