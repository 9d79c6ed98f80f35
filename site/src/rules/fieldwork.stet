// Drives a combine or a drill to its field, and then up and down the rows. What each does there is
// in mowing.stet and sowing.stet.
import ./course { Course }
import ./driver { Job, Posting }
import ./formation
import ./grid { Heading }
import ./joining
import ./machine { MachineId }
import ./mowing
import ./sowing
import ./squads
import ./traffic
import ./world { World }

// A squad's turns go from one end of the field to the other, so a latecomer only changes its goal
// once it's there.
pub fn drive_to_field(edit world: World, id: MachineId, posting: Posting) {
  (field, pass) = (posting.field, posting.pass)
  if posting.is_through_gate or field.area.has(world.footprint(id).next) {
    job = Job.to_field(Posting { ..posting, is_through_gate: true })
    goal = joining.goal(world, field, pass)
    world.drivers[id].job = job
    if world.drivers[id].goal != goal and not traffic.send_to(edit world, id, job, goal) {
      return world.drivers[id].stand_down()
    }
  }

  must_wait = formation.must_wait(world, id)
  if must_wait or not world.drivers[id].route.is_empty() {
    return traffic.follow_route(edit world, id, must_wait: must_wait)
  }

  squads.take_row(edit world, id, field, pass)
  course = squads.course_of(world, id)
  work(edit world, id, course, course.first_step())
}

// Works for one tick. `step` is the step of its course that the machine is about to take.
pub fn work(edit world: World, id: MachineId, course: Course, step: Int) {
  if world.farm.machines[id].kind == :drill {
    sowing.sow(edit world, id, course, step)
  } else if course.field.offset_at(step) == course.field.length {
    // Its next row is settled as it turns, so the plan has to be up to date.
    formation.break_standoff(edit world, course.field)
    squads.regroup(edit world, course.field)
    mowing.mow(edit world, id, squads.course_of(world, id), step)
  } else {
    mowing.mow(edit world, id, course, step)
  }
}

// A step along the headland isn't over until the machine has come to its row.
pub fn take_step(edit world: World, id: MachineId, course: Course, step: Int) {
  from = world.footprint(id).next
  next = if from == course.cell_at(step) { step + 1 } else { step }
  drive_in_field(edit world, id, from.heading_to(course.cell_at(next)))
  world.drivers[id].job = :working(course, next)
}

pub fn drive_in_field(edit world: World, id: MachineId, heading: Heading) {
  to = world.footprint(id).next.neighbor(heading) else panic("a machine drove off the map")
  world.farm.drive_in_row(id, to)
  world.drivers[id].remaining += traffic.crossing_length(world.footprint(id))
}
