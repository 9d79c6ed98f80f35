import ./crop { yield_at }
import ./grid { Cell, cell_count }
import ./helpers { whole_course }

// It has three rows of 20 cells, which are steps 1 to 20, 23 to 42 and 45 to 64.
fn three_rows() -> Field {
  Field.between(Cell { x: 0, y: 0 }, Cell { x: 23, y: 6 }) else panic("too small")
}

fn stop_with_room(room: Int) -> Int? {
  var crop = List.filled(cell_count, 0)
  for cell in three_rows().crop_cells() { crop[cell.index()] = 200 }
  stopping_step(whole_course(three_rows()), crop, 0, room)
}

test stop_with_room {
  999    => 5
  1_000  => 6
  // With these it could finish the first row, but only the second gets it safely round the turn.
  4_499  => 20
  4_500  => 25
  11_999 => 64
  12_000 => none
  12_500 => none
}

fn meeting(next_step: Int, stop: Int) -> Int { meeting_step(three_rows(), next_step, stop) }

test meeting {
  0, 34  => 31
  // There'd be no room to unload at the end of the row, or to line up at the start of the next.
  0, 42  => 37
  0, 26  => 15
  // The best places have been passed.
  32, 34 => 32
  17, 26 => 26
}

// The first cell that's left standing, found by cutting the rows one after another.
fn plain_stop(field: Field, already_cut: Int, room: Int) -> Cell? {
  var grain = 0
  for k in already_cut..field.row_count * field.length {
    (row, along) = (k / field.length, k % field.length)
    cell = field.cell(row, if row % 2 == 0 { along } else { field.length - 1 - along })
    grain += yield_at(cell)
    is_before_turn = along == field.length - 1 and row + 1 < field.row_count
    if grain > room or (is_before_turn and grain + 500 > room) { return cell }
  }

  none
}

test "in any field the stop is the plain version's, and is never just after a turn" (
  a: Cell,
  b: Cell,
  progress: u16,
  tank: u16,
) {
  field = Field.between(a, b) else return
  cells = field.crop_cells()
  (already_cut, room) = (Int(progress) % cells.size, Int(tank) % 9_001)
  var standing = List.filled(cell_count, 0)
  for cell in cells[already_cut..] { standing[cell.index()] = yield_at(cell) }

  next_step = 1 + already_cut + 2 * (already_cut / field.length)
  course = whole_course(field)
  stop = stopping_step(course, standing, next_step, room)
  expect stop.map(step => course.cell_at(step)) == plain_stop(field, already_cut, room)
  if stop is some(step) and field.pass_at(step) > field.pass_at(next_step) {
    expect field.offset_at(step) >= 2
  }
}

test "in any field, a combine is forecast to stop exactly when the rest of the crop won't fit" (
  a: Cell,
  b: Cell,
  progress: u16,
  spare: i8,
) {
  field = Field.between(a, b) else return
  course = whole_course(field)
  next_step = Int(progress) % course.last_step()
  var standing = List.filled(cell_count, 0)
  for step in next_step..course.last_step() {
    cell = course.cell_at(step)
    if course.is_in_row(step) { standing[cell.index()] = yield_at(cell) }
  }

  expect (stopping_step(course, standing, next_step, standing.sum() + spare) is none)
    == (spare >= 0)
}
