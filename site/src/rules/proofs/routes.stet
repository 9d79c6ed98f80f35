// Why a survey finds the quickest ways. In the end each time is a neighbor's plus one step, so it's
// that of a real way, and no step would make any time smaller, so there's no quicker way.
part of routes

// No step takes longer than this, so a way through every cell still takes less than `unreached`.
const longest_step = 250

spec fn time_in(best: [Int], cell: Cell) -> Int? {
  require best.size == cell_count

  if best[cell.index()] == unreached { none } else { best[cell.index()] }
}

spec fn is_bounded(best: [Int]) -> Bool {
  found = best.count(time => time != unreached)
  every time in best { time == unreached or 0 <= time <= longest_step * found }
}

spec fn starts_from(farm: Farm, cells: [Cell], best: [Int]) -> Bool {
  require best.size == cell_count

  every cell in cells {
    if farm.is_open(cell) { best[cell.index()] == 0 }
  }
}

spec fn has_only_found(frontier: [(Int, Cell)], best: [Int]) -> Bool {
  require best.size == cell_count

  every item in frontier { best[item.1.index()] <= item.0 < unreached }
}

spec fn leads_on(farm: Farm, best: [Int], cell: Cell, next: Cell) -> Bool {
  require best.size == cell_count

  farm.is_open(cell)
    and step_time(farm, next, cell) is some(time)
    and best[next.index()] + time <= best[cell.index()]
}

// A cell only has a time if it's a goal, or a step away from a cell whose time is less.
spec fn is_earned(farm: Farm, goal: Goal, best: [Int], cell: Cell) -> Bool {
  require best.size == cell_count

  best[cell.index()] == unreached
    or (farm.is_open(cell) and goal.cells.has(cell))
    or any next: Cell { leads_on(farm, best, cell, next) }
}

spec fn is_no_shortcut(farm: Farm, best: [Int], from: Cell, to: Cell) -> Bool {
  require best.size == cell_count

  if step_time(farm, from, to) is some(time) { best[to.index()] <= best[from.index()] + time }
}

// The search has spread from each cell that it has found, or is still going to.
spec fn is_in_hand(farm: Farm, frontier: [(Int, Cell)], best: [Int], cell: Cell) -> Bool {
  require best.size == cell_count

  best[cell.index()] == unreached
    or frontier.has((best[cell.index()], cell))
    or every to: Cell { is_no_shortcut(farm, best, cell, to) }
}

spec fn is_finished(farm: Farm, goal: Goal, best: [Int]) -> Bool {
  best.size == cell_count
    and (every time in best { time == unreached or 0 <= time <= longest_step * cell_count })
    and starts_from(farm, goal.cells, best)
    and (every cell: Cell { is_earned(farm, goal, best, cell) })
    and (every cell: Cell { is_in_hand(farm, [], best, cell) })
}

proof fn steps_agree(farm: Farm, from: Cell, heading: Heading) {
  require farm.is_open(from)
  claim if farm.step_from(from, heading) is some(to) {
    step_time(farm, from, to) == step_ticks(farm, from, to, heading)
      and 0 < step_ticks(farm, from, to, heading) <= longest_step
  }

  claim every to: Cell {
    if step_time(farm, from, to) is not none and from.heading_to(to) == heading {
      farm.step_from(from, heading) == to
    }
  }
}

proof fn no_way_is_quicker(farm: Farm, goal: Goal, best: [Int], from: Cell, way: [Cell]) {
  require is_finished(farm, goal, best)
  claim if way_time(farm, goal, from, way) is some(time) {
    best[from.index()] != unreached and best[from.index()] <= time
  }

  if way.size > 0 {
    next = way[way.size - 1]
    no_way_is_quicker(farm, goal, best, next, way[..way.size - 1])
  }
}

// A way has no more steps than ticks, so it fits in a list.
spec fn has_way_within(farm: Farm, goal: Goal, from: Cell, most: Int) -> Bool {
  any way: List<Cell> {
    way_time(farm, goal, from, way) is some(time) and way.size <= time <= most
  }
}

proof fn way_extends(farm: Farm, goal: Goal, from: Cell, next: Cell, most: Int) {
  require has_way_within(farm, goal, next, most), most <= unreached
  claim if step_time(farm, from, next) is some(step) {
    has_way_within(farm, goal, from, most + step)
  }

  prove every way: List<Cell> {
    if step_time(farm, from, next) is some(step)
        and way_time(farm, goal, next, way) is some(time)
        and way.size <= time <= most {
      has_way_within(farm, goal, from, most + step)
    }
  } by {
    prove (way + [next])[..way.size] == way
  }
}

proof fn time_has_a_way(farm: Farm, goal: Goal, best: [Int], from: Cell) {
  require is_finished(farm, goal, best), best[from.index()] != unreached
  decreases best[from.index()]
  claim has_way_within(farm, goal, from, best[from.index()])

  if farm.is_open(from) and goal.cells.has(from) {
    prove way_time(farm, goal, from, []) == 0
  } else {
    prove every next: Cell {
      if leads_on(farm, best, from, next) { has_way_within(farm, goal, from, best[from.index()]) }
    } by {
      time_has_a_way(farm, goal, best, next)
      way_extends(farm, goal, from, next, best[next.index()])
    }
  }
}

proof fn finished_is_quickest(farm: Farm, goal: Goal, best: [Int], from: Cell) {
  require is_finished(farm, goal, best)
  claim is_quickest(farm, goal, from, time_in(best, from))

  if best[from.index()] != unreached { time_has_a_way(farm, goal, best, from) }
  prove every way: List<Cell> {
    if way_time(farm, goal, from, way) is some(time) {
      best[from.index()] != unreached and best[from.index()] <= time
    }
  } by {
    no_way_is_quicker(farm, goal, best, from, way)
  }
}

// ## Why `can_reach` is right
// It only finds a cell that's a step from one that has a way, and if it runs out of cells to try,
// then no way leads out of those that it has found.

spec fn is_rightly_found(farm: Farm, goal: Goal, found: [Bool], cell: Cell) -> Bool {
  require found.size == cell_count

  if found[cell.index()] {
    farm.is_open(cell)
      and has_way_within(farm, goal, cell, longest_step * found.count(is_in => is_in))
  }
}

// Nothing more is to be found by way of this cell.
spec fn is_dead_end(farm: Farm, found: [Bool], wanted: Cell, cell: Cell) -> Bool {
  require found.size == cell_count

  if found[cell.index()] {
    cell != wanted and every next: Cell {
      if step_time(farm, cell, next) is not none { found[next.index()] }
    }
  }
}

proof fn finds_rightly(
  farm: Farm,
  goal: Goal,
  before: [Bool],
  after: [Bool],
  cell: Cell,
  next: Cell,
) {
  require before.size == cell_count, after.size == cell_count, before[cell.index()]
  require every other: Cell { is_rightly_found(farm, goal, before, other) }
  require every other: Cell {
    after[other.index()] == (other == next or before[other.index()])
  }

  require after.count(is_in => is_in) == before.count(is_in => is_in) + 1
  require step_time(farm, cell, next) is some(time) and time <= longest_step
  claim every other: Cell { is_rightly_found(farm, goal, after, other) }

  way_extends(farm, goal, next, cell, longest_step * before.count(is_in => is_in))
}

proof fn every_way_is_found(
  farm: Farm,
  end: Cell,
  found: [Bool],
  wanted: Cell,
  from: Cell,
  way: [Cell],
) {
  require found.size == cell_count, found[end.index()] or not farm.is_open(end)
  require every cell: Cell { is_dead_end(farm, found, wanted, cell) }
  claim if way_time(farm, Goal { cells: [end] }, from, way) is not none { found[from.index()] }

  if way.size > 0 {
    every_way_is_found(farm, end, found, wanted, way[way.size - 1], way[..way.size - 1])
  }
}
