fn seven_rows() -> Field {
  Field.between(Cell { x: 0, y: 0 }, Cell { x: 15, y: 10 }) else panic("too small")
}

test "a machine that has a field to itself takes the field's own steps" (a: Cell, b: Cell) {
  field = Field.between(a, b) else return
  course = Course.whole(field)
  expect course.first_step() == 0 and course.last_step() == field.last_step()
  for step in 0..=field.last_step() {
    expect course.cell_at(step) == field.cell_at(step)
    expect course.is_in_row(step) == field.is_in_row(step)
  }
}

test "a row is driven the way that its pass runs, whichever row it is" {
  course = Course { field: seven_rows(), first_pass: 1, rows: [2, 4] }
  expect (course.first_step(), course.last_step()) == (14, 42)
  expect [14, 27, 28, 41, 42].map(step => course.cell_at(step)).map(cell => (cell.x, cell.y))
    == [(14, 4), (1, 4), (1, 6), (14, 6), (14, 7)]
}
