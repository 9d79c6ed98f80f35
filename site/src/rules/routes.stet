// Finds the quickest ways across the farm as it is now, so each row that's cut opens new ones.
import ./farm { Farm }
import ./grid { Cell, Heading, cell_count }

part proofs/routes

// Distances are in thousandths of a cell.
pub const cell_length = 1_000

pub fn step_length(heading: Heading) -> Int {
  if heading.is_diagonal() { 1_414 } else { cell_length }
}

// A machine may arrive at any of the cells, and has to face `heading` if there is one.
pub data Goal { cells: List<Cell>, heading: Heading? = none }

pub fn Goal.is_met(self, cell: Cell, heading: Heading) -> Bool {
  (@heading is none or @heading == heading) and @cells.has(cell)
}

const unreached = 1_000_000

// Going round a machine that's in the way is worth this many ticks.
const obstacle_ticks = 400

// What a turn costs, by its size in eighths of a circle. A trailer makes turning round a last
// resort.
table turn_ticks(eighths: Int) -> Int {
  0    => 0
  1    => 5
  2    => 22
  else => 220
}

fn step_ticks(farm: Farm, from: Cell, to: Cell, heading: Heading) -> Int {
  half = step_length(heading) / 2
  half / farm.ground_at(from).top_speed + half / farm.ground_at(to).top_speed
}

// Whether a machine could step between two cells, without touching crop or anything solid.
spec fn is_step(farm: Farm, from: Cell, to: Cell) -> Bool {
  from.steps_to(to) == 1
    and farm.is_open(from)
    and farm.is_open(to)
    and farm.is_open(Cell { x: from.x, y: to.y })
    and farm.is_open(Cell { x: to.x, y: from.y })
}

spec fn step_time(farm: Farm, from: Cell, to: Cell) -> Int? {
  opaque

  if is_step(farm, from, to) { step_ticks(farm, from, to, from.heading_to(to)) } else { none }
}

// How long it takes to drive through the cells of `way`, which has the first one last. It's none
// unless they lead to the goal, a step at a time.
spec fn way_time(farm: Farm, goal: Goal, from: Cell, way: [Cell]) -> Int? {
  if way.size == 0 {
    return if farm.is_open(from) and goal.cells.has(from) { 0 } else { none }
  }

  next = way[way.size - 1]
  (try step_time(farm, from, next)) + (try way_time(farm, goal, next, way[..way.size - 1]))
}

pub spec fn has_way_to(farm: Farm, goal: Goal, from: Cell) -> Bool {
  any way: List<Cell> { way_time(farm, goal, from, way) is not none }
}

// Whether `time` is that of the quickest way to the goal, or is none because there's no way.
pub spec fn is_quickest(farm: Farm, goal: Goal, from: Cell, time: Int?) -> Bool {
  is_real = time is none or any way: List<Cell> { way_time(farm, goal, from, way) == time }
  is_real and every way: List<Cell> {
    if way_time(farm, goal, from, way) is some(other) { time is some(least) and least <= other }
  }
}

// How long it takes to reach a goal from every cell, if turning took no time.
pub type Survey { pub readonly goal: Goal, ticks: List<Int> } where ticks.size == cell_count

// This is Dijkstra's algorithm, spreading outward from the goal.
pub fn Survey.new(farm: Farm, goal: Goal) -> Survey {
  claim result.goal == goal
  claim every cell: Cell { is_quickest(farm, goal, cell, result.ticks_from(cell)) }
  claim every cell: Cell {
    (result.ticks_from(cell) is not none) == has_way_to(farm, goal, cell)
  }

  var best = List.filled(cell_count, unreached), frontier = Heap<(Int, Cell)>()
  for done, cell in goal.cells {
    invariant every time in best { time == 0 or time == unreached }
    invariant starts_from(farm, goal.cells[..done], best)
    invariant every other: Cell {
      if best[other.index()] == 0 {
        farm.is_open(other) and goal.cells.has(other) and frontier.items().has((0, other))
      }
    }

    if not farm.is_open(cell) { continue }
    best[cell.index()] = 0
    frontier.push((0, cell), (a, b) => a.0 < b.0)
  }

  while frontier.pop((a, b) => a.0 < b.0) is some((so_far, from)) {
    invariant is_bounded(best)
    invariant starts_from(farm, goal.cells, best)
    invariant has_only_found(frontier.items(), best)
    invariant every cell: Cell { is_earned(farm, goal, best, cell) }
    invariant every cell: Cell { is_in_hand(farm, frontier.items(), best, cell) }

    if so_far > best[from.index()] { continue }
    for tried, heading in Heading.all {
      invariant best[from.index()] == so_far and so_far < unreached
      invariant starts_from(farm, goal.cells, best)
      invariant has_only_found(frontier.items(), best)
      invariant every cell: Cell {
        cell == from or is_in_hand(farm, frontier.items(), best, cell)
      }

      invariant every cell: Cell {
        if Int(from.heading_to(cell)) < tried { is_no_shortcut(farm, best, from, cell) }
      }

      proof steps_agree(farm, from, heading)
      to = farm.step_from(from, heading) else continue
      ticks = so_far + step_ticks(farm, from, to, heading)

      // No real time is mistaken for `unreached`.
      prove ticks < unreached
      if ticks >= best[to.index()] { continue }
      best[to.index()] = ticks
      frontier.push((ticks, to), (a, b) => a.0 < b.0)
    }
  }

  prove every cell: Cell { is_quickest(farm, goal, cell, time_in(best, cell)) } by {
    finished_is_quickest(farm, goal, best, cell)
  }

  Survey { goal, ticks: best }
}

// Returns none if there's no way through.
pub fn Survey.ticks_from(self, cell: Cell) -> Int? {
  ticks = @ticks[cell.index()]
  if ticks == unreached { none } else { ticks }
}

// Whether there's any way to `end`. This spreads from there, makes straight for `from` and stops
// when it arrives, so unlike a survey it's quick enough to ask on every frame.
pub fn can_reach(farm: Farm, end: Cell, from: Cell) -> Bool {
  spec goal = Goal { cells: [end] }
  claim result == has_way_to(farm, goal, from)

  var found = List.filled(cell_count, false), frontier = Heap<Cell>()
  if farm.is_open(end) {
    found[end.index()] = true
    frontier.push(end, (a, b) => a.steps_to(from) < b.steps_to(from))
    prove way_time(farm, goal, end, []) == 0
  }

  while frontier.pop((a, b) => a.steps_to(from) < b.steps_to(from)) is some(cell) {
    invariant found[end.index()] == farm.is_open(end)
    invariant every waiting in frontier.items() { found[waiting.index()] }
    invariant every other: Cell { is_rightly_found(farm, goal, found, other) }
    invariant every other: Cell {
      frontier.items().has(other) or is_dead_end(farm, found, from, other)
    }

    if cell == from { return true }
    for tried, heading in Heading.all {
      invariant every other: Cell {
        other == cell or frontier.items().has(other) or is_dead_end(farm, found, from, other)
      }

      invariant every other: Cell {
        if Int(cell.heading_to(other)) < tried and step_time(farm, cell, other) is not none {
          found[other.index()]
        }
      }

      next = farm.step_from(cell, heading) else continue
      if found[next.index()] { continue }
      spec before = found
      found[next.index()] = true
      proof finds_rightly(farm, goal, before, found, cell, next)
      frontier.push(next, (a, b) => a.steps_to(from) < b.steps_to(from))
    }
  }

  prove every way: List<Cell> { way_time(farm, goal, from, way) is none } by {
    every_way_is_found(farm, end, found, from, from, way)
  }

  false
}

type Visit { cell: Cell, heading: Heading, earlier: Heading?, ticks: Int, estimate: Int }

fn is_sooner(a: Visit, b: Visit) -> Bool { a.estimate < b.estimate }

// A goal that has a heading needs two steps that way, so that the whole machine is straight.
fn Visit.arrives_at(self, goal: Goal) -> Bool {
  goal.is_met(@cell, @heading) and goal.is_met(@cell, @earlier else @heading)
}

// The steps that lead to the goal, with the first step last. This is an A* search over cells and
// headings, whose estimates come from the survey.
pub fn Survey.route(
  self,
  farm: Farm,
  start: Cell,
  facing: Heading,
  obstacles: [Cell],
) -> List<Heading>? {
  if @ticks_from(start) is none { return none }

  // For each cell and heading that's been reached, this has the heading one step earlier.
  var came_by = Map<(Cell, Heading), Heading?>(), frontier = Heap<Visit>()
  frontier.push(
    Visit { cell: start, heading: facing, earlier: none, ticks: 0, estimate: 0 },
    is_sooner,
  )
  while frontier.pop(is_sooner) is some(visit) {
    if visit.arrives_at(@goal) { return retrace(came_by, visit) }
    if came_by.has((visit.cell, visit.heading)) { continue }
    came_by[(visit.cell, visit.heading)] = visit.earlier

    for heading in Heading.all {
      cell = farm.step_from(visit.cell, heading) else continue
      ticks = visit.ticks
        + step_ticks(farm, visit.cell, cell, heading)
        + turn_ticks(visit.heading.turn_to(heading))
        + (if obstacles.has(cell) { obstacle_ticks } else { 0 })
      estimate = ticks + @ticks[cell.index()]
      frontier.push(Visit { cell, heading, earlier: visit.heading, ticks, estimate }, is_sooner)
    }
  }

  none
}

fn retrace(came_by: Map<(Cell, Heading), Heading?>, end: Visit) -> List<Heading> {
  var steps = List<Heading>(), cell = end.cell, heading = end.heading, before = end.earlier
  while before is some(earlier) {
    steps.push(heading)
    cell = cell.neighbor(heading.reversed()) else panic("a route came from off the map")
    heading = earlier
    before = came_by.get((cell, heading)) else none
  }

  steps
}
