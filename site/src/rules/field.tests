test "the crop has every cell inside the headland once" (a: Cell, b: Cell) {
  field = Field.between(a, b) else return
  area = field.area
  inner = Area {
    left: area.left + 2,
    top: area.top + 2,
    right: area.right - 2,
    bottom: area.bottom - 2,
  }

  expect field.crop_cells().sorted_by(cell => cell.index()) == inner.cells()
}

test "rows run the longer way, and alternate" {
  field = Field.between(Cell { x: 20, y: 20 }, Cell { x: 26, y: 5 }) else panic("too small")
  expect [0, 1, 2].map(row => field.heading_of(row)) == [:north, :south, :north]
  expect field.way_in() == Cell { x: 22, y: 19 } and field.crop_cells()[0] == Cell { x: 22, y: 18 }
}

expect Field.between(Cell { x: 0, y: 0 }, Cell { x: 9, y: 5 }) is not none
expect Field.between(Cell { x: 0, y: 0 }, Cell { x: 8, y: 5 }) is none
expect Field.between(Cell { x: 0, y: 0 }, Cell { x: 9, y: 4 }) is none

fn limit_between(x: Int, y: Int, other_x: Int, other_y: Int) -> Int? {
  Field.between(Cell { x, y }, Cell { x: other_x, y: other_y }).map(field => field.squad_limit())
}

test limit_between {
  0, 0, 9, 5     => 1
  72, 38, 58, 26 => 1
  0, 0, 15, 10   => 2
  57, 24, 75, 43 => 2
  25, 17, 2, 3   => 3
  0, 0, 26, 10   => 3
  0, 0, 27, 10   => 4
  0, 0, 75, 16   => 4
  // It has only two rows.
  0, 0, 75, 5    => 2
}
