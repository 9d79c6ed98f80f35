// Watches a harvest, and expects the rules for squads to hold in every tick. It goes by where the
// combines are and what they cut, and not by their plans.
import ./field { Field }
import ./grid { Cell }
import ./machine { MachineId }
import ./undoing
import ./world { World, ticks_per_second }
import ./yard

// A cell that was cut. `gap` is how far ahead the mate in the row before was, if that was still
// being cut.
pub data Cut { combine: MachineId, cell: Cell, forward: Int, tick: Int, gap: Int? }

// `stranded` has the combines that an undo left in the crop, until they're out of it.
pub data Onlooker { world: World, cuts: List<Cut> = [], stranded: List<MachineId> = [] }

fn field_of(world: World, id: MachineId) -> Field? {
  if world.drivers[id].job is :working(course, _) { course.field } else { none }
}

fn is_in_crop(world: World, id: MachineId) -> Bool {
  [world.footprint(id).cell, world.footprint(id).next].any(cell => world.farm.crop_at(cell) > 0)
}

pub fn Onlooker.undo_clear(edit self, before: World) {
  undoing.undo_clear(edit @world, before)
  @stranded =
    @world.ids_of(:combine).filter(id => field_of(@world, id) is none and is_in_crop(@world, id))
}

pub fn Onlooker.tick(edit self) {
  var due = List<(Field, Cut)>()
  for id in 0..yard.combine_count {
    cell = @world.footprint(id).cell
    if @world.farm.crop_at(cell) == 0 { continue }
    if @stranded.has(id) and field_of(@world, id) is none { continue }
    field = field_of(@world, id) else panic("an idle combine is in the crop")
    due.push((field, @coming_cut(id, field)))
  }

  @world.tick()
  @stranded = @stranded.filter(id => is_in_crop(@world, id))
  for (field, cut) in due {
    if @world.farm.crop_at(cut.cell) > 0 { continue }
    expect @world.growth[cut.cell.index()].ripe_at <= cut.tick
    (column, row) = place_in(field, cut.cell)
    expect @world.farm.crop_at(field.cell(row - 1, column)) == 0
    @cuts.push(cut)
  }

  for id in 0..yard.combine_count {
    field = field_of(@world, id) else continue
    for mate in 0..yard.combine_count {
      if mate != id and field_of(@world, mate) == field { @expect_apart(id, mate, field) }
    }
  }
}

// How far a cell is along the rows from the field's first corner, and how far across them.
fn place_in(field: Field, cell: Cell) -> (Int, Int) {
  (x, y) = (cell.x - field.cell(0, 0).x, cell.y - field.cell(0, 0).y)
  (x * field.along.dx + y * field.along.dy, x * field.across.dx + y * field.across.dy)
}

fn Onlooker.forward(self, id: MachineId, field: Field) -> Int {
  if @world.footprint(id).heading() == field.along { 1 } else { -1 }
}

// How far a combine's nose is behind that of a mate in the row before, in thousandths of a cell.
// It's none unless both have crop to cut.
fn Onlooker.gap(self, id: MachineId, mate: MachineId, field: Field) -> Int? {
  (mine, theirs) = (@world.footprint(id), @world.footprint(mate))
  ((column, row), (their_column, their_row)) =
    (place_in(field, mine.cell), place_in(field, theirs.cell))
  is_cutting = [theirs.cell, theirs.next].any(cell => @world.farm.crop_at(cell) > 0)

  // One that has come over bare rows to join may still be making for the headland.
  if @world.drivers[id].job is :working(course, step) and step == course.first_step() {
    return none
  }

  if their_row != row - 1 or not (0 <= column < field.length) or not is_cutting { return none }
  (their_column - column) * @forward(id, field) * 1_000
    + @world.drivers[id].remaining
    - @world.drivers[mate].remaining
}

fn Onlooker.expect_apart(self, id: MachineId, mate: MachineId, field: Field) {
  (mine, theirs) = (@world.footprint(id), @world.footprint(mate))
  expect not [theirs.cell, theirs.last, theirs.tail].has(mine.cell)
  if @gap(id, mate, field) is some(gap) {
    expect gap >= 4_000 and mine.heading() == theirs.heading()
  }
}

fn Onlooker.coming_cut(self, id: MachineId, field: Field) -> Cut {
  cell = @world.footprint(id).cell
  mates = @world.ids_of(:combine).filter(mate => field_of(@world, mate) == field)
  gap = mates.filter_map(mate => @gap(id, mate, field)).min()
  Cut { combine: id, cell, forward: @forward(id, field), tick: @world.now, gap }
}

pub fn Onlooker.run(edit self, seconds: Int) {
  for _ in 0..seconds * ticks_per_second { @tick() }
}

// It has to happen within half an hour.
pub fn Onlooker.run_until(edit self, is_done: fn(World) -> Bool) {
  deadline = @world.now + 1_800 * ticks_per_second
  while not is_done(@world) and @world.now < deadline { @tick() }
  expect is_done(@world)
}

// For each of a field's rows, who cut it and which way, as 1 for `along` or -1.
pub fn Onlooker.rows_cut(self, field: Field) -> List<(MachineId, Int)> {
  var rows = List<(MachineId, Int)>()
  for cut in @cuts.filter(its => field.area.has(its.cell)) {
    row = place_in(field, cut.cell).1
    if row == rows.size { rows.push((cut.combine, cut.forward)) }
    expect rows[row] == (cut.combine, cut.forward)
  }

  rows
}
