// What the driver of a machine is doing, and how the machine speeds up and slows down.
import ./course { Course }
import ./field { Field }
import ./grid { Heading }
import ./machine { MachineId }
import ./routes { Goal }

// The step of its course at which a combine is to start unloading.
pub data Meeting { combine: MachineId, course: Course, step: Int }

pub fn Meeting.row(self) -> Int { @course.row_at(@step) }

pub fn Meeting.pass(self) -> Int { @course.field.pass_at(@step) }

pub fn Meeting.heading(self) -> Heading { @course.field.heading_of(@pass()) }

// The step onto the headland at the end of the meeting's row.
pub fn Meeting.row_end(self) -> Int { (@pass() + 1) * @course.field.steps_per_row() - 1 }

// A machine has been sent to work a field from some pass on. Once it's through the gate it stays
// so, even if its quickest way then leads out again.
pub data Posting { field: Field, pass: Int = 0, is_through_gate: Bool = false }

pub type Job =
  | idle
  | parking
  | to_field(Posting)
  | working(Course, step: Int)
  | to_meeting(Meeting)
  | alongside(Meeting)
  | to_silos
  | tipping
  | leaving_crop

pub fn Job.meeting(self) -> Meeting? {
  match self {
    :to_meeting(meeting) | :alongside(meeting) => meeting
    else => none
  }
}

pub fn Job.field(self) -> Field? {
  match self {
    :to_field(posting) => posting.field
    :working(course, _) => course.field
    else => none
  }
}

// `route` has the steps that are left, with the first step last. `remaining` is how far the nose
// still has to go through its cell. `waited` is how long it has been blocked by traffic, and
// `full_for` is how long a combine at work has stood for want of room.
pub data Driver {
  job: Job = :idle,
  goal: Goal? = none,
  route: List<Heading> = [],
  remaining: Int = 0,
  speed: Int = 0,
  waited: Int = 0,
  full_for: Int = 0,
}

const acceleration = 2
const deceleration = 4

pub fn Driver.stand_down(edit self) { (@job, @goal, @route, @full_for) = (:idle, none, [], 0) }

pub fn Driver.is_traveling(self) -> Bool { @goal is not none and not @route.is_empty() }

pub fn Driver.has_arrived(self) -> Bool { @route.is_empty() and @remaining == 0 }

// Rolls on for one tick, and returns true if the nose has passed into the next cell. A machine that
// may not go on brakes to a halt at the edge of that cell.
pub fn Driver.roll(edit self, limit: Int, may_go_on: Bool) -> Bool {
  @speed = min(@speed + acceleration, max(limit, @speed - deceleration))
  if not may_go_on { @speed = min(@speed, min(4 + @remaining / 10, @remaining)) }
  @remaining -= @speed
  @remaining < 0
}
