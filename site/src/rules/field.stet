// A field's shape, and how the steps through it are numbered.
//
// From the outside in, a field has a hedge, a bare headland to turn on, and rows of crop. A pass
// starts on the headland and runs along a row to the far headland, a cell at each step, and the
// next pass comes back. So a step says how far along a machine is, but not which row it's in.
// That's up to its course, in course.stet.
import ./grid { Area, Cell, Heading }

// The hedge and the headland are each one cell wide.
const border = 2

// The smallest field, counting its hedge.
const least_length = 10
const least_width = 6

const largest_squad = 4
const cells_per_combine = 6

// Each row runs `along` for `length` cells, and the rows follow each other `across`.
pub type Field {
  pub readonly area: Area,
  pub readonly along: Heading,
  pub readonly across: Heading,
  pub readonly length: Int,
  pub readonly row_count: Int,
  corner: Cell,
}
  // The rows are square to the map, and with their border they fit in the area.
  claim @length > 0 and @row_count > 0
  claim (@along is :east | :west and @across is :north | :south)
    or (@along is :north | :south and @across is :east | :west)
  claim @area.has(@corner)
  claim @area.left
    <= @corner.x + (@length + 3) * @along.dx + (@row_count + 3) * @across.dx
    <= @area.right
  claim @area.top
    <= @corner.y + (@length + 3) * @along.dy + (@row_count + 3) * @across.dy
    <= @area.bottom

// The rows run the longer way, and the first is nearest to `corner`. Returns none if it's too
// small.
pub fn Field.between(corner: Cell, opposite: Cell) -> Field? {
  claim if result is some(field) { field.corners() == (corner, opposite) }

  (width, height) = ((opposite.x - corner.x).abs() + 1, (opposite.y - corner.y).abs() + 1)
  if max(width, height) < least_length or min(width, height) < least_width { return none }

  sideways: Heading = if opposite.x > corner.x { :east } else { :west }
  upright: Heading = if opposite.y > corner.y { :south } else { :north }
  Field {
    area: Area.between(corner, opposite),
    along: if width >= height { sideways } else { upright },
    across: if width >= height { upright } else { sideways },
    length: max(width, height) - 2 * border,
    row_count: min(width, height) - 2 * border,
    corner,
  }
}

// The two corners that it was made between.
pub fn Field.corners(self) -> (Cell, Cell) {
  opposite = Cell {
    x: @area.left + @area.right - @corner.x,
    y: @area.top + @area.bottom - @corner.y,
  }

  (@corner, opposite)
}

// The most combines that may cut it together.
pub fn Field.squad_limit(self) -> Int {
  claim every size in 1..=5 {
    (size <= result) == (6 * size <= @length and size <= 4 and size <= @row_count)
  }

  min(@length / cells_per_combine, min(largest_squad, @row_count))
}

// Row -1 and column -1 are on the headland.
pub fn Field.cell(self, row: Int, column: Int) -> Cell {
  Cell {
    x: @corner.x + (column + border) * @along.dx + (row + border) * @across.dx,
    y: @corner.y + (column + border) * @along.dy + (row + border) * @across.dy,
  }
}

// The cell of headland where the first row begins. The headland is bare and goes all the way round,
// so there's a way into the field just if there's a way to here.
pub fn Field.way_in(self) -> Cell {
  claim @area.surrounds(result)
  claim never panics

  @cell(0, -1)
}

pub fn Field.steps_per_row(self) -> Int { @length + 2 }

pub fn Field.pass_at(self, step: Int) -> Int { step / @steps_per_row() }

pub fn Field.first_step_of(self, pass: Int) -> Int { pass * @steps_per_row() }

// How many cells of its row come before a step. That's -1 on the headland where the row begins.
pub fn Field.offset_at(self, step: Int) -> Int { step % @steps_per_row() - 1 }

// The cell of a row that's level with a step.
pub fn Field.level_with(self, step: Int, row: Int) -> Cell {
  @cell(row, @column_at(@pass_at(step), @offset_at(step)))
}

fn Field.column_at(self, pass: Int, offset: Int) -> Int {
  if pass % 2 == 0 { offset } else { @length - 1 - offset }
}

pub fn Field.heading_of(self, pass: Int) -> Heading {
  if pass % 2 == 0 { @along } else { @along.reversed() }
}

// The cell that's sown after `offset` others in its row. A drill takes one row in each pass.
pub fn Field.crop_cell(self, row: Int, offset: Int) -> Cell {
  require 0 <= row < @row_count and 0 <= offset < @length

  // The crop never leaves the field or touches its hedge.
  claim @area.surrounds(result)
  claim never panics

  @cell(row, @column_at(row, offset))
}

// The cells that bear a crop, in the order that they're sown.
pub fn Field.crop_cells(self) -> List<Cell> {
  var cells = List<Cell>()
  for row in 0..@row_count {
    for offset in 0..@length { cells.push(@crop_cell(row, offset)) }
  }

  cells
}
