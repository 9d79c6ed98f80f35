// The land is a grid of square cells, each as wide as a combine's header. x runs east and y south.
import json { Json }

pub const columns = 76
pub const rows = 44
pub const cell_count = columns * rows

pub type Column = Int where 0 <= it < columns
pub type Row = Int where 0 <= it < rows
pub type CellIndex = Int where 0 <= it < cell_count

pub data Cell { x: Column, y: Row }
Cell is Json

// The headings go clockwise, an eighth of a turn apart.
pub table Heading | dx: Int | dy: Int {
  east            | 1       | 0
  southeast       | 1       | 1
  south           | 0       | 1
  southwest       | -1      | 1
  west            | -1      | 0
  northwest       | -1      | -1
  north           | 0       | -1
  northeast       | 1       | -1
}

pub const straight_headings = [Heading.east, :south, :west, :north]

pub fn Heading.is_diagonal(self) -> Bool { @dx != 0 and @dy != 0 }

pub fn Heading.reversed(self) -> Heading { heading_of(-@dx, -@dy) }

// How sharp the turn is, in eighths of a circle: 0 is straight on, and 4 is straight back.
pub fn Heading.turn_to(self, other: Heading) -> Int {
  eighths = (Int(self) - Int(other)).abs()
  min(eighths, 8 - eighths)
}

// Returns none if that's off the map.
pub fn Cell.at(x: Int, y: Int) -> Cell? { Cell { x: try Column.of(x), y: try Row.of(y) } }

pub fn Cell.from_index(index: CellIndex) -> Cell { Cell { x: index % columns, y: index / columns } }

pub fn Cell.index(self) -> CellIndex { @y * columns + @x }

pub fn Cell.neighbor(self, heading: Heading) -> Cell? { Cell.at(@x + heading.dx, @y + heading.dy) }

// The heading of the first step toward another cell.
pub fn Cell.heading_to(self, other: Cell) -> Heading {
  heading_of((other.x - @x).clamp(-1, 1), (other.y - @y).clamp(-1, 1))
}

// How many steps away another cell is, counting a diagonal as one.
pub fn Cell.steps_to(self, other: Cell) -> Int { max((other.x - @x).abs(), (other.y - @y).abs()) }

// The cells of a straight line, including both of its ends.
pub fn Cell.line_to(self, end: Cell) -> List<Cell> {
  steps = @steps_to(end)
  if steps == 0 { return [end] }
  List.filled_by(steps + 1, k => Cell {
    x: (@x * (steps - k) + end.x * k + steps / 2) / steps,
    y: (@y * (steps - k) + end.y * k + steps / 2) / steps,
  })
}

table heading_of(dx: Int, dy: Int) -> Heading {
  1  | 1  => :southeast
  0  | 1  => :south
  -1 | 1  => :southwest
  -1 | 0  => :west
  -1 | -1 => :northwest
  0  | -1 => :north
  1  | -1 => :northeast
  _  | _  => :east
}

// A rectangle of cells, which includes all four of its edges.
pub data Area { left: Column, top: Row, right: Column, bottom: Row }

pub const whole_map = Area { left: 0, top: 0, right: columns - 1, bottom: rows - 1 }

pub fn Area.between(a: Cell, b: Cell) -> Area {
  Area { left: min(a.x, b.x), top: min(a.y, b.y), right: max(a.x, b.x), bottom: max(a.y, b.y) }
}

pub fn Area.has(self, cell: Cell) -> Bool {
  @left <= cell.x <= @right and @top <= cell.y <= @bottom
}

// Whether the cell is in the area, and not on its edge.
pub fn Area.surrounds(self, cell: Cell) -> Bool {
  @left < cell.x < @right and @top < cell.y < @bottom
}

pub fn Area.cells(self) -> List<Cell> {
  var cells = List<Cell>()
  for y in @top..=@bottom {
    for x in @left..=@right { cells.push(Cell { x, y }) }
  }

  cells
}
