// The cells that the pointer has been through, going straight from each place to the next.
import shading { Vec2 }
import ./rules/grid { Cell, columns, rows }

// A line that's in a cell for less than this has only touched its corner.
const graze: F32 = 0.001

pub type Sweep { seen: Set<Cell> = Set(), end: Vec2 }

pub fn Sweep.new(at: Vec2) -> Sweep {
  var sweep = Sweep { end: at }
  sweep.visit(at)
  sweep
}

pub fn Sweep.cells(self) -> List<Cell> { @seen.keys() }

pub fn Sweep.extend(edit self, to: Vec2) {
  from = replace(edit @end, to)
  var shares = crossings(from.x, to.x, columns) + crossings(from.y, to.y, rows)
  shares.sort_with((a, b) => a < b)
  for k in 1..shares.size {
    if (shares[k] - shares[k - 1]) * (to - from).length() < graze { continue }
    @visit(from + (to - from) * ((shares[k - 1] + shares[k]) / 2))
  }

  @visit(to)
}

// A place beyond the map is in no cell.
fn Sweep.visit(edit self, at: Vec2) {
  @seen.add(Cell.at(at.x.floor().to_int_clamped(), at.y.floor().to_int_clamped()) else return)
}

// How far along a move each of the grid's lines is crossed, as a share of the whole.
fn crossings(from: F32, to: F32, last_line: Int) -> List<F32> {
  List
    .filled_by(last_line + 1, line => F32(line))
    .filter(line => (from < line) != (to < line))
    .map(line => (line - from) / (to - from))
}
