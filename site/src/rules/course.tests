import ./helpers { whole_course }

fn seven_rows() -> Field {
  Field.between(Cell { x: 0, y: 0 }, Cell { x: 15, y: 10 }) else panic("too small")
}

test "a lone machine goes from the way in, a cell at a time, over the crop as it was sown" (
  a: Cell,
  b: Cell,
) {
  field = Field.between(a, b) else return
  course = whole_course(field)
  expect course.first_step() == 0 and course.cell_at(0) == field.way_in()
  expect course.last_step() == field.row_count * (field.length + 2) + 1
  for step in 0..course.last_step() {
    (from, to) = (course.cell_at(step), course.cell_at(step + 1))
    expect (from.x - to.x).abs() + (from.y - to.y).abs() == 1
    expect field.area.surrounds(to)
  }

  steps = List.filled_by(course.last_step() + 1, step => step)
  in_rows = steps.filter(step => course.is_in_row(step))
  expect in_rows.map(step => course.cell_at(step)) == field.crop_cells()
}

test "a row is driven the way that its pass runs, whichever row it is" {
  course = Course { field: seven_rows(), first_pass: 1, rows: [2, 4] }
  expect (course.first_step(), course.last_step()) == (14, 42)
  expect [14, 27, 28, 41, 42].map(step => course.cell_at(step)).map(cell => (cell.x, cell.y))
    == [(14, 4), (1, 4), (1, 6), (14, 6), (14, 7)]
}
