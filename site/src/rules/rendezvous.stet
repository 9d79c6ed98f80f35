// How a cart meets a combine, and runs beside it while it unloads. The cart's lane is always the
// row before the combine's, since that's the side that has been cut.
import ./course { Course }
import ./driver { Meeting }
import ./forecast
import ./grid { Cell }
import ./machine { MachineId }
import ./mowing { mowing_speed }
import ./routes { Goal, cell_length }
import ./traffic
import ./world { World }

// The trailer is under the spout when the cart's nose is `lead` ahead of the combine's, give or
// take `slack`.
const lead = 420
const slack = 260
const grain_per_tick = 34

// The two headland cells of a turn are this much shorter than two straight ones.
const saved_by_turn = 380

// In cells, rounded up.
const combine_length = 2

// A combine's need for a cart. It's in `row` now, and `stop` is the step that it won't have room
// for. The times are in ticks from now, so `stops_in` is negative once it has stopped. They leave
// out any waits for its squad mates, so only a full combine has stopped.
pub data Call { row: Int, stop: Int, stops_in: Int, meeting: Meeting, meets_in: Int }

pub fn Call.has_stopped(self) -> Bool { @stops_in <= 0 }

// Returns none unless the machine is a combine that will fill before it finishes its course.
pub fn call_from(world: World, combine: MachineId) -> Call? {
  claim if result is some(call) {
    call.meeting.combine == combine and world.farm.machines[combine].kind == :combine
  }

  claim if result is some(call) { call.meeting.step <= call.stop }

  if world.farm.machines[combine].kind != :combine { return none }
  :working(course, step) = world.drivers[combine].job else return none
  stop =
    try forecast.stopping_step(course, world.farm.crop, step, mowing.room_ahead(world, combine))
  meeting = Meeting { combine, course, step: forecast.meeting_step(course.field, step, stop) }

  // If it's on the headland, it may still have some way to go to its row.
  remaining = world.drivers[combine].remaining
    + (if course.field.offset_at(step) < 0 {
      world.footprint(combine).next.steps_to(course.cell_at(step)) * cell_length
    } else {
      0
    })

  Call {
    row: course.row_at(step),
    stop,
    stops_in: (remaining + distance(course, step, stop)) / mowing_speed
      - world.drivers[combine].full_for,
    meeting,
    meets_in: (remaining + distance(course, step, meeting.step)) / mowing_speed,
  }
}

fn distance(course: Course, from: Int, to: Int) -> Int {
  turns = course.field.pass_at(to) - course.field.pass_at(from)
  rows_skipped = course.row_at(to) - course.row_at(from) - turns
  (to - from + rows_skipped) * cell_length - turns * saved_by_turn
}

// Where a cart should line up, a little short of the meeting. If its lane hasn't been cut yet, it
// waits farther back in the nearest one that has.
pub fn Call.goal(self, world: World) -> Goal {
  heading = @meeting.heading()
  if can_line_up(world, @meeting) {
    return Goal { cells: lane_cells(@meeting, @meeting.row() - 1, 3, 0), heading }
  }

  var lane = @row - 1
  while lane >= 0 and not is_clear(world, @meeting, lane, 6, 4) { lane -= 1 }
  Goal { cells: lane_cells(@meeting, lane, 6, 4), heading }
}

fn can_line_up(world: World, meeting: Meeting) -> Bool {
  // A cart needs two cells to straighten in, and early in a row one of those is the lane's first.
  (field, lane) = (meeting.course.field, meeting.row() - 1)
  turn_in = meeting.step - min(2, field.offset_at(meeting.step))
  world.farm.is_open(field.level_with(turn_in, lane)) and is_clear(world, meeting, lane, 5, 0)
}

// Whether part of a lane has been cut, and the combine that cut it is out of the way.
fn is_clear(world: World, meeting: Meeting, lane: Int, from: Int, to: Int) -> Bool {
  beyond = min(meeting.step - to + combine_length, meeting.row_end())
  world.farm.is_open(meeting.course.field.level_with(beyond, lane))
    and lane_cells(meeting, lane, from, to).all(cell => world.farm.is_open(cell))
}

// The part of a lane that's between two distances short of the meeting, and clear of the headland.
fn lane_cells(meeting: Meeting, lane: Int, from: Int, to: Int) -> List<Cell> {
  field = meeting.course.field
  farthest = field.offset_at(meeting.step) - 1
  List.filled_by(from - to + 1, k => field.level_with(meeting.step - min(to + k, farthest), lane))
}

pub fn drive_to_meeting(edit world: World, cart: MachineId, meeting: Meeting) {
  if world.drivers[cart].route.is_empty()
      and cells_left_in_lane(meeting, world.footprint(cart).next) is some(left) {
    edit driver = world.drivers[cart]
    (driver.job, driver.goal) = (:alongside(meeting), none)
    driver.route = List.filled(left, meeting.heading())
  }

  traffic.follow_route(edit world, cart)
}

// How far a cell is from the headland at the end of the cart's lane, or none if it isn't in that
// lane.
fn cells_left_in_lane(meeting: Meeting, cell: Cell) -> Int? {
  for left in 0..=meeting.course.field.length {
    if meeting.course.field.level_with(meeting.row_end() - left, meeting.row() - 1) == cell {
      return left
    }
  }

  none
}

// How far along the field's course a cart's nose is level with.
fn cart_position(world: World, cart: MachineId, meeting: Meeting) -> Int {
  (meeting.row_end() - world.drivers[cart].route.size) * cell_length - world.drivers[cart].remaining
}

// Where a cart has to be to catch the grain, or none once the combine has left the row, or has been
// given another in its place.
fn spout_position(world: World, meeting: Meeting) -> Int? {
  :working(course, step) = world.drivers[meeting.combine].job else return none
  if course.row_in(meeting.pass()) != meeting.row() { return none }
  position = step * cell_length - world.drivers[meeting.combine].remaining + lead
  if position > meeting.row_end() * cell_length + slack { none } else { position }
}

pub fn is_pouring(world: World, cart: MachineId) -> Bool {
  :alongside(meeting) = world.drivers[cart].job else return false
  spout = spout_position(world, meeting) else return false
  is_level = (spout - cart_position(world, cart, meeting)).abs() <= slack

  // A trailer that's still swinging in has to straighten first, but it never will beside a combine
  // that has stopped.
  footprint = world.footprint(cart)
  is_steady = footprint.tail.heading_to(footprint.next) == footprint.heading()
    or world.drivers[meeting.combine].speed == 0
  spout >= meeting.step * cell_length and is_level and is_steady
}

pub fn is_unloading(world: World, combine: MachineId) -> Bool {
  world.cart_serving(combine) is some(cart) and is_pouring(world, cart)
}

// Waits at the meeting place or chases the combine, and then keeps pace with it.
pub fn run_alongside(edit world: World, cart: MachineId, meeting: Meeting) {
  spout = spout_position(world, meeting) else return world.drivers[cart].stand_down()

  // It can't go on ahead to the meeting place while one of the combine's mates is cutting its lane.
  target = if can_line_up(world, meeting) { max(spout, meeting.step * cell_length) } else { spout }
  target_speed = if target == spout { world.drivers[meeting.combine].speed } else { 0 }
  pace = max(target_speed + (target - cart_position(world, cart, meeting)) / 14, 0)
  traffic.follow_route(edit world, cart, pace: pace)

  if not is_pouring(world, cart) { return }
  if not world.farm.pour(meeting.combine, cart, grain_per_tick) {
    panic("a combine poured with no cart beside it")
  }

  if world.farm.machines[meeting.combine].grain == 0 or world.farm.machines[cart].room() == 0 {
    world.drivers[cart].stand_down()
  }
}
