// A field's shape, and the course that's driven to work it.
//
// From the outside in, a field has a hedge, a bare headland to turn on, and rows of crop. The
// course is a series of numbered steps, each of which is a cell. It starts on the headland, runs
// along a row to the far headland, which makes one pass, and comes back along the next row. That's
// the course of a machine that works alone, and course.stet has those that skip rows.
import ./grid { Area, Cell, Heading }

// The hedge and the headland are each one cell wide.
const border = 2

// The smallest field, counting its hedge.
const least_length = 10
const least_width = 6

const largest_squad = 4
const cells_per_combine = 6

// Each row runs `along` for `length` cells, and the rows follow each other `across`.
pub type Field {
  pub readonly area: Area,
  pub readonly along: Heading,
  pub readonly across: Heading,
  pub readonly length: Int,
  pub readonly row_count: Int,
  corner: Cell,
}
  // The rows are square to the map, and with their border they fit in the area.
  claim @length > 0 and @row_count > 0
  claim (@along is :east | :west and @across is :north | :south)
    or (@along is :north | :south and @across is :east | :west)
  claim @area.has(@corner)
  claim @area.left
    <= @corner.x + (@length + 3) * @along.dx + (@row_count + 3) * @across.dx
    <= @area.right
  claim @area.top
    <= @corner.y + (@length + 3) * @along.dy + (@row_count + 3) * @across.dy
    <= @area.bottom

// The rows run the longer way, and the first is nearest to `corner`. Returns none if it's too
// small.
pub fn Field.between(corner: Cell, opposite: Cell) -> Field? {
  claim if result is some(field) { field.corners() == (corner, opposite) }

  (width, height) = ((opposite.x - corner.x).abs() + 1, (opposite.y - corner.y).abs() + 1)
  if max(width, height) < least_length or min(width, height) < least_width { return none }

  sideways: Heading = if opposite.x > corner.x { :east } else { :west }
  upright: Heading = if opposite.y > corner.y { :south } else { :north }
  Field {
    area: Area.between(corner, opposite),
    along: if width >= height { sideways } else { upright },
    across: if width >= height { upright } else { sideways },
    length: max(width, height) - 2 * border,
    row_count: min(width, height) - 2 * border,
    corner,
  }
}

// The two corners that it was made between.
pub fn Field.corners(self) -> (Cell, Cell) {
  opposite = Cell {
    x: @area.left + @area.right - @corner.x,
    y: @area.top + @area.bottom - @corner.y,
  }

  (@corner, opposite)
}

// The most combines that may cut it together.
pub fn Field.squad_limit(self) -> Int {
  claim every size in 1..=5 {
    (size <= result) == (6 * size <= @length and size <= 4 and size <= @row_count)
  }

  min(@length / cells_per_combine, min(largest_squad, @row_count))
}

// Row -1 and column -1 are on the headland.
pub fn Field.cell(self, row: Int, column: Int) -> Cell {
  Cell {
    x: @corner.x + (column + border) * @along.dx + (row + border) * @across.dx,
    y: @corner.y + (column + border) * @along.dy + (row + border) * @across.dy,
  }
}

pub fn Field.steps_per_row(self) -> Int { @length + 2 }

// The course ends with a turn onto the far headland, so that the machine is clear of the last row.
pub fn Field.last_step(self) -> Int { @row_count * @steps_per_row() + 1 }

pub fn Field.pass_at(self, step: Int) -> Int { step / @steps_per_row() }

pub fn Field.first_step_of(self, pass: Int) -> Int { pass * @steps_per_row() }

// How many cells of its row come before a step. That's -1 on the headland where the row begins.
pub fn Field.offset_at(self, step: Int) -> Int { step % @steps_per_row() - 1 }

pub fn Field.is_in_row(self, step: Int) -> Bool {
  0 <= @offset_at(step) < @length and @pass_at(step) < @row_count
}

pub fn Field.cell_at(self, step: Int) -> Cell {
  require 0 <= step <= @last_step()

  // The course never leaves the field or touches its hedge.
  claim @area.surrounds(result)
  claim never panics

  @level_with(step, @pass_at(step))
}

// The cell of another row that's level with a step.
pub fn Field.level_with(self, step: Int, row: Int) -> Cell {
  offset = @offset_at(step)
  @cell(row, if @pass_at(step) % 2 == 0 { offset } else { @length - 1 - offset })
}

pub fn Field.heading_of(self, pass: Int) -> Heading {
  if pass % 2 == 0 { @along } else { @along.reversed() }
}

// The cells that bear a crop, in the order that they're worked.
pub fn Field.crop_cells(self) -> List<Cell> {
  var cells = List<Cell>()
  for step in 0..@last_step() {
    if @is_in_row(step) { cells.push(@cell_at(step)) }
  }

  cells
}
