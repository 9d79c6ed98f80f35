test "each mark is handed out once, and a blank texture gets the latest again" (batches: [u8; 6]) {
  var trail = Trail(), all = List<Mark>()
  for size in batches {
    batch = List.filled_by(size, k => Mark { from: vec2(F32(all.size + k), 0), to: Vec2.zero() })
    for mark in batch { trail.add(mark) }
    all.extend(batch)
    expect trail.take_new(least_kept: 100) == batch
  }

  trail.rewind()
  again = trail.take_new(least_kept: 100)
  expect min(all.size, 100) <= again.size <= 200
  expect again == all[all.size - again.size..]
}
