// Who is in each field's squad, and which rows each of them is to cut. A drill is a squad of one.
//
// The rows are taken in order, so a squad is a queue. The combine in the earliest row is the next
// to turn, and it takes the first row that nobody has.
import ./course { Course }
import ./crop { Plot }
import ./driver { Posting }
import ./field { Field }
import ./forecast
import ./machine { MachineId }
import ./mowing
import ./world { World }

// Where a machine is on its course. `offset` is as in Field.offset_at.
pub data Place { id: MachineId, pass: Int, row: Int, offset: Int }

// The machines that are at work in a field, from the leader to the hindmost.
pub fn at_work(world: World, field: Field) -> List<Place> {
  var places = List<Place>()
  for id, driver in world.drivers {
    if driver.job is :working(course, step) and course.field == field {
      (pass, offset) = (field.pass_at(step), field.offset_at(step))
      places.push(Place { id, pass, row: course.row_at(step), offset })
    }
  }

  places.sort_by(place => (-place.pass, place.row))
  places
}

pub fn course_of(world: World, id: MachineId) -> Course {
  :working(course, _) = world.drivers[id].job else panic("the machine isn't at work")
  course
}

// A machine that has been sent to a field, and has yet to take a row in the pass that it's to join.
pub data Newcomer { id: MachineId, posting: Posting }

// They're in the order that they're expected to join.
pub fn on_the_way(world: World, field: Field) -> List<Newcomer> {
  var coming = List<Newcomer>()
  for id, driver in world.drivers {
    if driver.job is :to_field(posting) and posting.field == field {
      coming.push(Newcomer { id, posting })
    }
  }

  coming.sort_by(newcomer => (newcomer.posting.pass, world.drivers[newcomer.id].route.size))
  coming
}

pub fn head_count(world: World, field: Field) -> Int {
  world.drivers.count(driver => driver.job.field() == field)
}

pub fn first_free_row(places: [Place]) -> Int { places.map(place => place.row + 1).max() else 0 }

pub fn have_turned(places: [Place], pass: Int) -> Bool { places.all(place => place.pass == pass) }

// The first pass in which nothing has been cut.
pub fn next_pass(places: [Place]) -> Int {
  leader = places.first() else return 0
  if leader.offset > 1 { leader.pass + 1 } else { leader.pass }
}

spec fn has_each_once(hands: [List<Int>], from: Int, to: Int) -> Bool {
  every row: Int {
    hands.sum(hand => hand.count(given => given == row)) == if from <= row < to { 1 } else { 0 }
  }
}

// Shares out the rows from `first_row` on. Each combine takes one in turn, in every pass from the
// one that `first_passes` has for it.
fn deal(first_passes: [Int], first_row: Int, row_count: Int) -> List<List<Int>> {
  // No row is left out, and none is given twice.
  claim first_passes.is_empty() or has_each_once(result, first_row, row_count)

  var hands = List.filled(first_passes.size, List<Int>()), row = first_row
  var pass = first_passes.min() else return hands
  while row < row_count {
    invariant first_row <= row <= max(first_row, row_count) and has_each_once(hands, first_row, row)

    for k, first_pass in first_passes {
      invariant first_row <= row <= row_count and has_each_once(hands, first_row, row)

      if first_pass > pass or row == row_count { continue }
      hands[k].push(row)
      row += 1
    }

    pass += 1
  }

  hands
}

// Those that could take another row. One that finished its row with no room to turn, since it was
// to be its last, still leaves if that has changed, unless there's nobody else to carry on.
fn able_to_stay(world: World, field: Field, places: [Place]) -> List<Place> {
  places.filter(
    place => place.offset < field.length
      or mowing.room_ahead(world, place.id) >= forecast.room_to_turn
      or places.size == 1
  )
}

// The rows to come for each of a squad, given the passes in which they could next take one. If it's
// too large, the hindmost get none.
fn rows_to_come(plot: Plot, places: [Place], first_passes: [Int]) -> List<List<Int>> {
  kept = min(first_passes.size, plot.squad_size)
  deal(first_passes[..kept], first_free_row(places), plot.field.row_count)
    + List.filled(first_passes.size - kept, List<Int>())
}

fn first_passes_of(staying: [Place], coming: [Newcomer]) -> List<Int> {
  staying.map(place => place.pass + 1) + coming.map(newcomer => newcomer.posting.pass)
}

// The pass that one more combine would join, or none if there's no place or no row for it.
pub fn vacancy(world: World, plot: Plot) -> Int? {
  places = at_work(world, plot.field)
  passes = first_passes_of(able_to_stay(world, plot.field, places), on_the_way(world, plot.field))
  rows = rows_to_come(plot, places, passes + [next_pass(places)])
  if rows[passes.size].is_empty() { none } else { next_pass(places) }
}

// Plans the rest of each course for the squad as it is now. One that's on its way is free if
// there's no row for it.
pub fn regroup(edit world: World, field: Field) {
  claim world.farm == old world.farm and world.plots == old world.plots

  plot = world.plots.first_where(its => its.field == field) else panic("the field is gone")
  places = at_work(world, field)

  // A latecomer misses a pass that starts before it's through the gate. Those that were sent for
  // the first pass don't, so that they all start together.
  for newcomer in on_the_way(world, field) {
    if not newcomer.posting.is_through_gate and 0 < newcomer.posting.pass < next_pass(places) {
      world.drivers[newcomer.id].job = :to_field(Posting { field, pass: next_pass(places) })
    }
  }

  (staying, coming) = (able_to_stay(world, field, places), on_the_way(world, field))
  rows = rows_to_come(plot, places, first_passes_of(staying, coming))
  for place in places {
    if edit world.drivers[place.id].job is :working(course, _) {
      course.replan(place.pass, if staying.find(place) is some(k) { rows[k] } else { [] })
    }
  }

  for k, newcomer in coming {
    if rows[staying.size + k].is_empty() { world.drivers[newcomer.id].stand_down() }
  }
}

// Sets a machine to work at the start of the first free row, as the hindmost.
pub fn take_row(edit world: World, id: MachineId, field: Field, pass: Int) {
  course = Course { field, first_pass: pass, rows: [first_free_row(at_work(world, field))] }
  (world.drivers[id].job, world.drivers[id].goal) = (:working(course, course.first_step()), none)
  regroup(edit world, field)
}
