import ./grid { Cell, cell_count }

// It has three rows of 20 cells, which are steps 1 to 20, 23 to 42 and 45 to 64.
fn three_rows() -> Field {
  Field.between(Cell { x: 0, y: 0 }, Cell { x: 23, y: 6 }) else panic("too small")
}

fn stop_with_room(room: Int) -> Int? {
  var crop = List.filled(cell_count, 0)
  for cell in three_rows().crop_cells() { crop[cell.index()] = 200 }
  stopping_step(three_rows(), crop, 0, room)
}

test stop_with_room {
  999    => 5
  1_000  => 6
  // With these it could finish the first row, but only the second gets it safely round the turn.
  4_499  => 20
  4_500  => 25
  12_500 => none
}

fn meeting(next_step: Int, stop: Int) -> Int { meeting_step(three_rows(), next_step, stop) }

test meeting {
  0, 34  => 31
  // There'd be no room to unload at the end of the row, or to line up at the start of the next.
  0, 42  => 37
  0, 26  => 15
  // The best places have been passed.
  32, 34 => 32
  17, 26 => 26
}
