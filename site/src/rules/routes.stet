// Finds the quickest ways across the farm as it is now, so each row that's cut opens new ones.
import ./farm { Farm }
import ./grid { Cell, Heading, cell_count }

// Distances are in thousandths of a cell.
pub const cell_length = 1_000

pub fn step_length(heading: Heading) -> Int {
  if heading.is_diagonal() { 1_414 } else { cell_length }
}

// A machine may arrive at any of the cells, and has to face `heading` if there is one.
pub data Goal { cells: List<Cell>, heading: Heading? = none }

pub fn Goal.is_met(self, cell: Cell, heading: Heading) -> Bool {
  (@heading is none or @heading == heading) and @cells.has(cell)
}

const unreached = 1_000_000

// Going round a machine that's in the way is worth this many ticks.
const obstacle_ticks = 400

// What a turn costs, by its size in eighths of a circle. A trailer makes turning round a last
// resort.
table turn_ticks(eighths: Int) -> Int {
  0    => 0
  1    => 5
  2    => 22
  else => 220
}

fn step_ticks(farm: Farm, from: Cell, to: Cell, heading: Heading) -> Int {
  half = step_length(heading) / 2
  half / farm.ground_at(from).top_speed + half / farm.ground_at(to).top_speed
}

// How long it takes to reach a goal from every cell, if turning took no time.
pub type Survey { pub readonly goal: Goal, ticks: List<Int> }

// This is Dijkstra's algorithm, spreading outward from the goal.
pub fn Survey.new(farm: Farm, goal: Goal) -> Survey {
  var best = List.filled(cell_count, unreached), frontier = Heap<(Int, Cell)>()
  for cell in goal.cells.filter(cell => farm.is_open(cell)) {
    best[cell.index()] = 0
    frontier.push((0, cell), (a, b) => a.0 < b.0)
  }

  while frontier.pop((a, b) => a.0 < b.0) is some((so_far, from)) {
    if so_far > best[from.index()] { continue }
    for heading in Heading.all {
      to = farm.step_from(from, heading) else continue
      ticks = so_far + step_ticks(farm, from, to, heading)
      if ticks >= best[to.index()] { continue }
      best[to.index()] = ticks
      frontier.push((ticks, to), (a, b) => a.0 < b.0)
    }
  }

  Survey { goal, ticks: best }
}

// Returns none if there's no way through.
pub fn Survey.ticks_from(self, cell: Cell) -> Int? {
  ticks = @ticks[cell.index()]
  if ticks == unreached { none } else { ticks }
}

type Visit { cell: Cell, heading: Heading, earlier: Heading?, ticks: Int, estimate: Int }

fn is_sooner(a: Visit, b: Visit) -> Bool { a.estimate < b.estimate }

// A goal that has a heading needs two steps that way, so that the whole machine is straight.
fn Visit.arrives_at(self, goal: Goal) -> Bool {
  goal.is_met(@cell, @heading) and goal.is_met(@cell, @earlier else @heading)
}

// The steps that lead to the goal, with the first step last. This is an A* search over cells and
// headings, whose estimates come from the survey.
pub fn Survey.route(
  self,
  farm: Farm,
  start: Cell,
  facing: Heading,
  obstacles: [Cell],
) -> List<Heading>? {
  if @ticks_from(start) is none { return none }

  // For each cell and heading that's been reached, this has the heading one step earlier.
  var came_by = Map<(Cell, Heading), Heading?>(), frontier = Heap<Visit>()
  frontier.push(
    Visit { cell: start, heading: facing, earlier: none, ticks: 0, estimate: 0 },
    is_sooner,
  )
  while frontier.pop(is_sooner) is some(visit) {
    if visit.arrives_at(@goal) { return retrace(came_by, visit) }
    if came_by.has((visit.cell, visit.heading)) { continue }
    came_by[(visit.cell, visit.heading)] = visit.earlier

    for heading in Heading.all {
      cell = farm.step_from(visit.cell, heading) else continue
      ticks = visit.ticks
        + step_ticks(farm, visit.cell, cell, heading)
        + turn_ticks(visit.heading.turn_to(heading))
        + (if obstacles.has(cell) { obstacle_ticks } else { 0 })
      estimate = ticks + @ticks[cell.index()]
      frontier.push(Visit { cell, heading, earlier: visit.heading, ticks, estimate }, is_sooner)
    }
  }

  none
}

fn retrace(came_by: Map<(Cell, Heading), Heading?>, end: Visit) -> List<Heading> {
  var steps = List<Heading>(), cell = end.cell, heading = end.heading, before = end.earlier
  while before is some(earlier) {
    steps.push(heading)
    cell = cell.neighbor(heading.reversed()) else panic("a route came from off the map")
    heading = earlier
    before = came_by.get((cell, heading)) else none
  }

  steps
}
