// When a combine has to wait for a squad mate. Unlike other traffic, it never squeezes past one.
//
// The headland is one cell wide, so a squad goes round each turn in single file and in order. That
// way a combine only ever waits for one that's ahead of it, or for a row to be cut.
import ./course { Course }
import ./driver { Posting }
import ./field { Field }
import ./grid { Area, Cell }
import ./machine { Footprint, MachineId }
import ./squads { Place }
import ./world { World }

const least_gap = 4

// A combine's tail is off the headland once this many cells of its row are behind its next.
const cells_to_clear_headland = 3

pub fn must_wait(world: World, id: MachineId) -> Bool {
  match world.drivers[id].job {
    :working(course, step) if course.is_in_row(step) => not has_gap(world, course, step)
    :working(course, step) => waits_in_file(world, id, course, step)
    :to_field(posting) if world.drivers[id].route.is_empty() => not may_take_row(world, id, posting)
    :to_field(posting) =>
      gives_way_to_squad(world, id, posting.field) or waits_in_line(world, id, posting.field)
    else => false
  }
}

// Whether a combine is standing for a mate, and not for want of room. The dashboard calls that
// "Held up".
pub fn is_held_up(world: World, id: MachineId) -> Bool {
  world.drivers[id].speed == 0 and world.drivers[id].full_for == 0 and must_wait(world, id)
}

// ## In a row

// Whether the row before is clear, from beside a step to `least_gap` cells farther on. It has to be
// bare, and any mate in it has to have gone by, since that may be passing over what's cut already.
fn has_gap(world: World, course: Course, step: Int) -> Bool {
  claim if result {
    every ahead in 0..=least_gap {
      course.field.offset_at(step) + ahead >= course.field.length
        or world.farm.crop_at(course.field.level_with(step + ahead, course.row_at(step) - 1)) == 0
    }
  }

  (field, lane) = (course.field, course.row_at(step) - 1)
  gap = min(least_gap, field.length - 1 - field.offset_at(step))
  for ahead in 0..=gap {
    if world.farm.crop_at(field.level_with(step + ahead, lane)) > 0 { return false }
  }

  field.offset_at(step) + gap < cells_gone_by(world, field, lane, field.pass_at(step))
}

// How many cells of a row no mate has still to go through, counted the way that a pass runs. A mate
// that's in another pass has to finish the row before any of it counts.
fn cells_gone_by(world: World, field: Field, row: Int, pass: Int) -> Int {
  for mate in world.drivers {
    :working(course, step) = mate.job else continue
    if course.field != field or course.row_at(step) != row { continue }
    done = field.offset_at(step) - (if mate.remaining > 0 { 1 } else { 0 })
    return if field.pass_at(step) == pass or done >= field.length { done } else { 0 }
  }

  field.length
}

// ## On the headland

fn waits_in_file(world: World, id: MachineId, course: Course, step: Int) -> Bool {
  field = course.field
  places = squads.at_work(world, field)
  ahead = places[..places.find_where(place => place.id == id) else panic("it isn't at work")]
  is_close_behind = ahead.any(mate => world.footprint(mate.id).covers(world.footprint(id).next))
  is_at_row_end = field.offset_at(step) == field.length
  is_close_behind or (is_at_row_end and waits_to_turn(world, course, step, places, ahead))
}

// `places` is the whole squad, and `ahead` is those of it that come before this combine.
fn waits_to_turn(world: World, course: Course, step: Int, places: [Place], ahead: [Place]) -> Bool {
  pass = course.field.pass_at(step)
  is_next_to_turn = places.all(mate => mate.row >= course.row_at(step))
  if not is_next_to_turn { return true }

  is_leader = ahead.is_empty()
  if is_leader { return awaits_newcomer(world, course.field, pass) }

  // One that's leaving lets the rest get off the headland first, since its way home may be through
  // them.
  is_leaving = course.row_in(pass + 1) is none
  is_leaving and ahead.any(mate => mate.offset < cells_to_clear_headland)
}

// The leader doesn't turn until all that are due in this pass have joined it, and any others that
// are in the field have pulled up.
fn awaits_newcomer(world: World, field: Field, pass: Int) -> Bool {
  for mate in squads.on_the_way(world, field) {
    is_due = mate.posting.pass <= pass
    if is_due or (mate.posting.is_through_gate and not must_wait(world, mate.id)) { return true }
  }

  false
}

// If a squad has only newcomers to wait for, and they're all waiting for the squad, those that were
// due in this pass give up.
pub fn break_standoff(edit world: World, field: Field) {
  (places, coming) = (squads.at_work(world, field), squads.on_the_way(world, field))
  if places.any(place => place.offset != field.length) { return }
  if not coming.all(mate => must_wait(world, mate.id)) { return }
  for mate in coming {
    if mate.posting.pass <= places[0].pass { world.drivers[mate.id].stand_down() }
  }
}

// ## On the way

// A newcomer only takes a row once the squad has turned into its pass, and it's clear of all those
// that it will be behind.
fn may_take_row(world: World, id: MachineId, posting: Posting) -> Bool {
  places = squads.at_work(world, posting.field)
  squads.have_turned(places, posting.pass)
    and not places.any(mate => is_in_path(world, posting.field, mate, world.footprint(id)))
}

// Whether any part of a newcomer is where a mate is, or where that has still to go in its row.
fn is_in_path(world: World, field: Field, mate: Place, newcomer: Footprint) -> Bool {
  [newcomer.tail, newcomer.last, newcomer.cell, newcomer.next].any(
    cell => world.footprint(mate.id).covers(cell) or is_still_to_pass(field, mate, cell)
  )
}

// Whether a cell is in the part of its row that a combine has yet to come to. A newcomer can only
// be there after an undo, when that may be bare.
fn is_still_to_pass(field: Field, place: Place, cell: Cell) -> Bool {
  start = field.first_step_of(place.pass) + 1
  (from, to) = (start + max(place.offset, 0), start + field.length - 1)
  from <= to
    and Area.between(field.level_with(from, place.row), field.level_with(to, place.row)).has(cell)
}

// A newcomer doesn't drive into a mate that's at work, or into the turn that one has still to make.
fn gives_way_to_squad(world: World, id: MachineId, field: Field) -> Bool {
  (places, next) = (squads.at_work(world, field), world.footprint(id).next)
  places.any(
    mate => is_under(world.footprint(mate.id), next)
      or is_in_turn(world, mate, places[0].pass, next)
  )
}

fn is_under(footprint: Footprint, cell: Cell) -> Bool {
  cell == footprint.cell or cell == footprint.last or cell == footprint.tail
}

// Whether a cell is on the headland that a combine has still to cross to get into the leader's
// pass.
fn is_in_turn(world: World, place: Place, pass: Int, cell: Cell) -> Bool {
  if place.pass == pass and place.offset >= 0 { return false }
  course = squads.course_of(world, place.id)
  step = course.field.first_step_of(pass)
  from = if place.pass == pass { world.footprint(place.id).next } else { course.cell_at(step - 1) }
  Area.between(from, course.cell_at(step)).has(cell)
}

// A newcomer waits behind another, unless that one is waiting behind it too, as in a ring. Those
// are left to pass as any traffic does.
fn waits_in_line(world: World, id: MachineId, field: Field) -> Bool {
  coming = squads.on_the_way(world, field).map(mate => mate.id)
  coming.any(
    mate => is_behind(world, id, mate) and not is_queued(world, mate, id, coming, coming.size)
  )
}

fn is_behind(world: World, id: MachineId, other: MachineId) -> Bool {
  (next, theirs) = (world.footprint(id).next, world.footprint(other))
  id != other and (next == theirs.cell or next == theirs.last)
}

// Whether a combine is behind `front`, with fewer than `most` of its mates between them.
fn is_queued(world: World, id: MachineId, front: MachineId, mates: [MachineId], most: Int) -> Bool {
  most > 0
    and mates.any(
      mate => is_behind(world, id, mate)
        and (mate == front or is_queued(world, mate, front, mates, most - 1))
    )
}

// Whether a combine should wait in line for another, and not look for a way round. That's a squad
// mate that has yet to get into its row.
pub fn lines_up_with(world: World, id: MachineId, other: MachineId) -> Bool {
  field = world.drivers[id].job.field() else return false
  match world.drivers[other].job {
    :to_field(posting) => posting.field == field
    :working(course, step) =>
      course.field == field and field.offset_at(step) < cells_to_clear_headland
    else => false
  }
}
