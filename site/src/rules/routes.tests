import ./grid { Area }
import ./machine { Footprint, Kind, fleet_size }

const start = Cell { x: 10, y: 10 }
const end = Cell { x: 20, y: 10 }

fn meadow() -> Farm {
  corner = Cell { x: 0, y: 0 }
  Farm(
    List.filled(
      fleet_size,
      (Kind.drill, Footprint { tail: corner, last: corner, cell: corner, next: corner }),
    )
  )
}

// The cells that are driven through, by a machine that starts out facing east.
fn cells_to(farm: Farm, goal: Goal, obstacles: [Cell] = []) -> List<Cell>? {
  var cells: List<Cell> = [start]
  for heading in (try Survey(farm, goal).route(farm, start, :east, obstacles)).reversed() {
    cells.push(farm.step_from(try cells.last(), heading) else panic("the route is shut"))
  }

  cells
}

test "over open ground a route is straight, unless a machine is in the way" {
  goal = Goal { cells: [end] }
  expect cells_to(meadow(), goal) == Area.between(start, end).cells()
  parked = Cell { x: 15, y: 10 }
  expect cells_to(meadow(), goal, obstacles: [parked]).map(cells => cells.has(parked)) == false
}

test "a track is worth a detour" {
  var farm = meadow()
  for x in 10..=20 { farm.set_ground(Cell { x, y: 12 }, :track) }
  expect cells_to(farm, Goal { cells: [end] }).map(cells => cells.has(Cell { x: 15, y: 12 }))
    == true
}

test "a strip of crop shuts the way until a cell of it is cleared" {
  var farm = meadow()
  for y in 0..grid.rows { farm.sow(Cell { x: 15, y }, 200) }
  expect cells_to(farm, Goal { cells: [end] }) is none

  gap = Cell { x: 15, y: 30 }
  farm.uproot(gap)
  expect cells_to(farm, Goal { cells: [end] }).map(cells => cells.has(gap)) == true
}

test "a route swings round to arrive facing the right way" {
  cells = cells_to(meadow(), Goal { cells: [end], heading: :west }) else panic("no route")
  expect cells[cells.size - 2..] == [Cell { x: 21, y: 10 }, end]
}
