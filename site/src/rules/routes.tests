import random { Rng }
import ./drawn_farms { any_cell, drawn_farm, meddle }
import ./grid { Area }
import ./machine { Footprint, Kind, fleet_size }
import ./plain

const start = Cell { x: 10, y: 10 }
const end = Cell { x: 20, y: 10 }

fn meadow() -> Farm {
  corner = Cell { x: 0, y: 0 }
  Farm(
    List.filled(
      fleet_size,
      (Kind.drill, Footprint { tail: corner, last: corner, cell: corner, next: corner }),
    )
  )
}

// The cells that are driven through, by a machine that starts out facing east.
fn cells_to(farm: Farm, goal: Goal, obstacles: [Cell] = []) -> List<Cell>? {
  var cells: List<Cell> = [start]
  for heading in (try Survey(farm, goal).route(farm, start, :east, obstacles)).reversed() {
    cells.push(farm.step_from(try cells.last(), heading) else panic("the route is shut"))
  }

  cells
}

test "over open ground a route is straight, unless a machine is in the way" {
  goal = Goal { cells: [end] }
  expect cells_to(meadow(), goal) == Area.between(start, end).cells()
  parked = Cell { x: 15, y: 10 }
  expect cells_to(meadow(), goal, obstacles: [parked]).map(cells => cells.has(parked)) == false
}

test "a track is worth a detour" {
  var farm = meadow()
  for x in 10..=20 { farm.set_ground(Cell { x, y: 12 }, :track) }
  expect cells_to(farm, Goal { cells: [end] }).map(cells => cells.has(Cell { x: 15, y: 12 }))
    == true
}

test "a strip of crop shuts the way until a cell of it is cleared" {
  var farm = meadow()
  for y in 0..grid.rows { farm.sow(Cell { x: 15, y }, 200) }
  expect cells_to(farm, Goal { cells: [end] }) is none

  gap = Cell { x: 15, y: 30 }
  farm.uproot(gap)
  expect cells_to(farm, Goal { cells: [end] }).map(cells => cells.has(gap)) == true
}

test "a route swings round to arrive facing the right way" {
  cells = cells_to(meadow(), Goal { cells: [end], heading: :west }) else panic("no route")
  expect cells[cells.size - 2..] == [Cell { x: 21, y: 10 }, end]
}

// Its fields are partly cut, and some have had their gates shut.
fn half_cut_farm(edit rng: Rng) -> Farm {
  var world = drawn_farm(edit rng)
  for _ in 0..4 { meddle(edit world, edit rng) }
  for plot in world.plots {
    cells = plot.field.crop_cells()
    for cell in cells[..rng.below(cells.size)] { world.farm.uproot(cell) }
  }

  world.farm
}

test "on a drawn farm, a survey gives the plain version's time from every cell" (seed: u32) {
  set_time_limit(300s)
  var rng = random.new(seed)
  farm = half_cut_farm(edit rng)
  cells = List.filled_by(1 + rng.below(2), _ => any_cell(edit rng))
  survey = Survey(farm, Goal { cells })
  for index, time in plain.drive_times(farm, cells) {
    expect survey.ticks_from(Cell.from_index(index)) == time
  }
}

test "on a drawn farm, a route leads over open ground to its goal whenever there's a way" (
  seed: u32,
) {
  set_time_limit(300s)
  var rng = random.new(seed)
  farm = half_cut_farm(edit rng)
  goal = any_cell(edit rng)
  survey = Survey(farm, Goal { cells: [goal] })
  for facing in Heading.all {
    var cell = any_cell(edit rng)
    route = survey.route(farm, cell, facing, [any_cell(edit rng)])
    expect (route is none) == (survey.ticks_from(cell) is none)
    for heading in (route else continue).reversed() {
      expect plain.step_time(farm, cell, heading.dx, heading.dy) is not none
      cell = Cell { x: cell.x + heading.dx, y: cell.y + heading.dy }
    }

    expect cell == goal
  }
}
