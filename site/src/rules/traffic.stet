// Drives machines along their routes, and has them give way to each other.
import ./driver { Job }
import ./formation
import ./grid { Cell }
import ./machine { Footprint, MachineId, fleet_size }
import ./routes { Goal, Survey, has_way_to, step_length }
import ./world { World, ticks_per_second }
import ./yard

const cornering_speed = 44

// A driver who is blocked soon looks for a way round. If there's none, they squeeze past in the
// end, so traffic can't lock up.
const ticks_before_detour = ticks_per_second / 2
const ticks_before_squeezing = 4 * ticks_per_second

// Within this many cells of their goal, a driver waits in line and doesn't look for a way round.
const longest_queue = 7

// Starts a job that begins with a drive. Returns false, and changes nothing, if there's no way.
pub fn send(edit world: World, id: MachineId, job: Job, survey: Survey) -> ignorable Bool {
  footprint = world.footprint(id)
  route = survey.route(world.farm, footprint.next, footprint.heading(), obstacles(world, id))
    else return false
  edit driver = world.drivers[id]
  (driver.job, driver.goal, driver.route) = (job, survey.goal, route)
  true
}

pub fn send_to(edit world: World, id: MachineId, job: Job, goal: Goal) -> ignorable Bool {
  claim if result {
    world.drivers[id].job == job and world.drivers[id].goal == goal
  }

  claim if result { has_way_to(world.farm, goal, world.footprint(id).next) }
  claim world.farm == old world.farm
  claim every other: MachineId {
    if other != id or not result { world.drivers[other] == old world.drivers[other] }
  }

  survey = Survey(world.farm, goal)
  send(edit world, id, job, survey)
}

// Looks afresh for a way to a driver's goal, and gives up the job if there's none.
pub fn reroute(edit world: World, id: MachineId) {
  claim if world.drivers[id].goal is some(kept) {
    has_way_to(world.farm, kept, world.footprint(id).next)
  }

  claim world.drivers[id].goal == old world.drivers[id].goal or world.drivers[id].job == :idle

  // It never gives up without looking.
  claim world.drivers[id].job == old world.drivers[id].job or Survey.route returned none

  driver = copy world.drivers[id]
  goal = driver.goal else return
  if not send_to(edit world, id, driver.job, goal) { world.drivers[id].stand_down() }
}

// The other machines' bays, and the cells under those that won't soon be out of the way.
fn obstacles(world: World, id: MachineId) -> List<Cell> {
  var cells = List<Cell>()
  for other, driver in world.drivers {
    if other == id { continue }
    cells.extend([yard.parked(other).cell, yard.parked(other).last])
    if not driver.is_traveling() and not formation.lines_up_with(world, id, other) {
      cells.extend([world.footprint(other).cell, world.footprint(other).last])
    }
  }

  cells
}

// Moves a machine along its route for one tick, as fast as the ground allows unless it has a
// `pace`. One that `must_wait` doesn't leave its cell.
pub fn follow_route(edit world: World, id: MachineId, pace: Int? = none, must_wait: Bool = false) {
  footprint = world.footprint(id)
  if world.drivers[id].route.last() is some(heading)
      and world.farm.step_from(footprint.next, heading) is none {
    reroute(edit world, id)
  }

  safe_speed = speed_limit(world, footprint)
  may_go_on = not must_wait and not world.drivers[id].route.is_empty() and has_way(edit world, id)
  if world.drivers[id].roll(min(pace else safe_speed, safe_speed), may_go_on) {
    heading = world.drivers[id].route.pop() else panic("a machine went on without a route")
    if not world.farm.drive(id, heading) { panic("a machine went on where the way is shut") }
    world.drivers[id].remaining += crossing_length(world.footprint(id))
  }
}

pub fn turn_in_cell(footprint: Footprint) -> Int {
  footprint.last.heading_to(footprint.cell).turn_to(footprint.heading())
}

fn speed_limit(world: World, footprint: Footprint) -> Int {
  top_speed = world.farm.ground_at(footprint.cell).top_speed
  if turn_in_cell(footprint) >= 2 { min(top_speed, cornering_speed) } else { top_speed }
}

// The length of the curve that the nose follows through its cell.
pub fn crossing_length(footprint: Footprint) -> Int {
  straight =
    (step_length(footprint.last.heading_to(footprint.cell)) + step_length(footprint.heading())) / 2
  straight * curve_percent(turn_in_cell(footprint)) / 100
}

// A gentle turn cuts the corner, and a sharp one loops round.
table curve_percent(eighths: Int) -> Int {
  0    => 100
  1    => 95
  2    => 81
  else => 150
}

// Whether traffic lets a machine into its next cell. This also keeps count of how long it has
// waited.
pub fn has_way(edit world: World, id: MachineId) -> Bool {
  if not is_blocked(world, id) {
    world.drivers[id].waited = 0
    return true
  }

  if world.drivers[id].speed == 0 {
    world.drivers[id].waited += 1
    is_queueing = world.drivers[id].route.size < longest_queue
    if world.drivers[id].waited == ticks_before_detour and not is_queueing {
      reroute(edit world, id)
    }
  }

  world.drivers[id].waited > ticks_before_squeezing
}

// Whether another machine is in the cell that this one is about to enter.
fn is_blocked(world: World, id: MachineId) -> Bool {
  mine = world.farm.machines[id].footprint
  for other in 0..fleet_size {
    theirs = world.farm.machines[other].footprint
    if other == id or (mine.next != theirs.cell and mine.next != theirs.last) { continue }

    // Two machines that meet on the road both keep to the right, and pass.
    their_heading = if mine.next == theirs.cell {
      theirs.heading()
    } else {
      theirs.last.heading_to(theirs.cell)
    }

    if not (world.drivers[other].is_traveling() and mine.heading().turn_to(their_heading) > 2) {
      return true
    }
  }

  false
}
