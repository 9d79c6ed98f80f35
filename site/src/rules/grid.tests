test "a cell's index leads back to it" (cell: Cell) { expect Cell.from_index(cell.index()) == cell }

test "the heading to a neighbor is the one that led there" (heading: Heading) {
  middle = Cell { x: 5, y: 5 }
  expect middle.neighbor(heading).map(cell => middle.heading_to(cell)) == heading
}

expect Cell { x: 0, y: 3 }.neighbor(:west) is none
expect Heading.northeast.turn_to(:southeast) == 2
expect Area.between(Cell { x: 4, y: 1 }, Cell { x: 2, y: 2 }).cells().size == 6

test "a line has no gaps" (from: Cell, to: Cell) {
  line = from.line_to(to)
  expect line.first() == from and line.last() == to
  for k in 1..line.size {
    expect line[k - 1].neighbor(line[k - 1].heading_to(line[k])) == line[k]
  }
}
