// Slow and obvious versions of what the dispatcher works out. They share no code with it, so that
// one slip can't change both.
import ./farm { Farm }
import ./grid { Cell, cell_count, columns, rows }
import ./machine { MachineId }
import ./world { World }

// This is 0 wherever a cart can't go.
fn speed_at(farm: Farm, x: Int, y: Int) -> Int {
  if not (0 <= x < columns and 0 <= y < rows) or farm.crop[y * columns + x] > 0 { return 0 }
  farm.ground[y * columns + x].top_speed
}

// Half of a step is driven in each of its cells. Returns none if it crosses or brushes a shut one.
pub fn step_time(farm: Farm, from: Cell, dx: Int, dy: Int) -> Int? {
  (here, there) = (speed_at(farm, from.x, from.y), speed_at(farm, from.x + dx, from.y + dy))
  if here == 0 or there == 0 { return none }
  if speed_at(farm, from.x + dx, from.y) == 0 or speed_at(farm, from.x, from.y + dy) == 0 {
    return none
  }

  half = if dx != 0 and dy != 0 { 707 } else { 500 }
  half / here + half / there
}

// The time from each cell to the nearest goal. This sweeps the map until nothing gets quicker.
pub fn drive_times(farm: Farm, goals: [Cell]) -> List<Int?> {
  var times = List<Int?>.filled(cell_count, none)
  for goal in goals {
    if speed_at(farm, goal.x, goal.y) > 0 { times[goal.index()] = 0 }
  }

  var cells = List.filled_by(cell_count, index => Cell.from_index(index))
  loop {
    before = copy times
    for cell in cells { try_each_step(farm, cell, edit times) }
    if times == before { return times }
    cells.reverse()
  }
}

fn try_each_step(farm: Farm, from: Cell, edit times: List<Int?>) {
  for y in max(from.y - 1, 0)..min(from.y + 2, rows) {
    for x in max(from.x - 1, 0)..min(from.x + 2, columns) {
      rest = times[y * columns + x] else continue
      time = rest + (step_time(farm, from, x - from.x, y - from.y) else continue)
      times[from.index()] = min(time, times[from.index()] else time)
    }
  }
}

pub fn free_carts(world: World) -> List<MachineId> {
  on_duty = world.ids_of(:cart)[..world.carts_on_duty]
  on_duty.filter(
    cart => world.drivers[cart].job is not :to_meeting(_) | :alongside(_) | :tipping
      and world.farm.machines[cart].grain <= 12_000
  )
}

// The carts that can get into the field where a combine is working.
pub fn in_reach(world: World, combine: MachineId, carts: [MachineId]) -> List<MachineId> {
  if carts.is_empty() { return [] }
  field = world.drivers[combine].job.field() else return []
  headland = field.cell(0, -1)
  times = drive_times(world.farm, [headland])
  carts.filter(cart => times[world.footprint(cart).next.index()] is not none)
}
