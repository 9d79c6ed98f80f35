// Who is in each field's squad, and which rows each of them is to cut. A drill is a squad of one.
//
// The rows are taken in order, so a squad is a queue. The combine in the earliest row is the next
// to turn, and it takes the first row that nobody has.
import ./course { Course }
import ./field { Field }
import ./machine { MachineId }
import ./world { World }

// Where a machine is on its course. `offset` is as in Field.offset_at.
pub data Place { id: MachineId, pass: Int, row: Int, offset: Int }

// The machines that are at work in a field, from the leader to the hindmost.
pub fn at_work(world: World, field: Field) -> List<Place> {
  var places = List<Place>()
  for id, driver in world.drivers {
    if driver.job is :working(course, step) and course.field == field {
      (pass, offset) = (field.pass_at(step), field.offset_at(step))
      places.push(Place { id, pass, row: course.row_at(step), offset })
    }
  }

  places.sort_by(place => (-place.pass, place.row))
  places
}

// The machines that have been sent to a field and have yet to take a row, the nearest first.
pub fn on_the_way(world: World, field: Field) -> List<MachineId> {
  var ids = List<MachineId>()
  for id, driver in world.drivers {
    if driver.job == :to_field(field) { ids.push(id) }
  }

  ids.sorted_by(id => world.drivers[id].route.size)
}

pub fn head_count(world: World, field: Field) -> Int {
  world.drivers.count(driver => driver.job.field() == field)
}

pub fn first_free_row(places: [Place]) -> Int { places.map(place => place.row + 1).max() else 0 }

// Shares out the rows from `first_row` on. Each combine takes one in turn, in every pass from the
// one that `first_passes` has for it.
fn deal(first_passes: [Int], first_row: Int, row_count: Int) -> List<List<Int>> {
  var hands = List.filled(first_passes.size, List<Int>()), row = first_row
  var pass = first_passes.min() else return hands
  while row < row_count {
    for k, first_pass in first_passes {
      if first_pass > pass or row == row_count { continue }
      hands[k].push(row)
      row += 1
    }

    pass += 1
  }

  hands
}

// Plans the rest of each course for the squad as it is now. The hindmost get no more rows if it's
// too large, and one that's on its way is free if there's no row for it.
pub fn regroup(edit world: World, field: Field) {
  plot = world.plots.first_where(its => its.field == field) else panic("the field is gone")
  (places, coming) = (at_work(world, field), on_the_way(world, field))
  var first_passes = places.map(place => place.pass + 1) + coming.map(_ => 0)
  first_passes.truncate(plot.squad_size)
  hands = deal(first_passes, first_free_row(places), field.row_count)

  for k, place in places {
    if edit world.drivers[place.id].job is :working(course, _) {
      course.replan(place.pass, if k < hands.size { hands[k] } else { [] })
    }
  }

  for k, id in coming {
    if places.size + k >= hands.size or hands[places.size + k].is_empty() {
      world.drivers[id].stand_down()
    }
  }
}

// Sets a machine to work at the start of the first free row, as the hindmost.
pub fn take_row(edit world: World, id: MachineId, field: Field) {
  course = Course { field, first_pass: 0, rows: [first_free_row(at_work(world, field))] }
  (world.drivers[id].job, world.drivers[id].goal) = (:working(course, course.first_step()), none)
  regroup(edit world, field)
}
