// How a combine gets from the gate to its place in a squad.
import ./field { Field }
import ./grid { Cell }
import ./routes { Goal }
import ./squads
import ./world { World }

// A combine that's standing in line takes up this many cells.
const cells_in_line = 2

// Whoever gets there first takes the first free row, and the others then make for the next. Until
// the whole squad has turned into the pass, they wait on the headland to either side of the turn.
pub fn goal(world: World, field: Field, pass: Int) -> Goal {
  places = squads.at_work(world, field)
  if squads.have_turned(places, pass) {
    return Goal { cells: [on_headland(field, pass, squads.first_free_row(places))] }
  }

  courses = places.map(place => squads.course_of(world, place.id))
  first = courses.filter_map(course => course.row_in(pass - 1)).min() else panic("no pass before")
  last = courses.filter_map(course => course.row_in(pass)).max() else field.row_count - 1

  // The ones that come from a gate within the turn need room to line up beyond it.
  margin = 1 + cells_in_line * max(squads.on_the_way(world, field).size, 1)
  Goal {
    cells: [on_headland(field, pass, first - margin), on_headland(field, pass, last + margin)],
  }
}

// The cell where a row begins in some pass. Beyond the field's rows, this goes on round the corner.
fn on_headland(field: Field, pass: Int, row: Int) -> Cell {
  side = row.clamp(-1, field.row_count)
  field.level_with(field.first_step_of(pass) + (row - side).abs(), side)
}
