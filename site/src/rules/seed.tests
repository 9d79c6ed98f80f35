// Farms that need more seed than there is. Those with shut gates are in shut_fields.tests.
import random
import ./drawn_farms { draw_field }
import ./helpers { add_stubble, at, reap, run_until, whole_course }

test "two bare fields that need more seed than the farm has don't bring it to a standstill" {
  set_time_limit(120s)
  var world = World()
  for x in [0, 46] { add_stubble(edit world, at(x, 0), at(x + 29, 43)) }
  run_until(edit world, later => later.plots.any(plot => plot.stage is :sown(_)))
}

test "however much of the map is fields, each gets sown as long as the crops are brought in" {
  set_time_limit(600s)
  var rng = random.new(each(0..12)), world = World()

  // Two fields take up nearly all the room on each side of the yard, and others fill the gaps.
  (width, height) = if rng.below(2) == 0 { (29, 43) } else { (75, 16) }
  (dx, dy) = (width - rng.below(2), height - rng.below(2))
  add_stubble(edit world, at(0, 0), at(dx, dy))
  add_stubble(edit world, at(75, 43), at(75 - dx, 43 - dy))
  for _ in 0..rng.below(8) {
    draw_field(edit world, edit rng)
    reap(edit world, world.plots.size - 1)
  }

  // One drill alone could do it in this many seconds, with a minute to drive to each field.
  var is_sown = world.plots.map(_ => false)
  for _ in 0..40 + world.plots.sum(plot => 60 + whole_course(plot.field).last_step() / 3) {
    world.run(1)
    for k, plot in copy world.plots {
      if plot.stage is not :sown(_) { continue }
      is_sown[k] = true
      reap(edit world, k)
    }

    if not is_sown.has(false) { break }
  }

  expect not is_sown.has(false)
}
