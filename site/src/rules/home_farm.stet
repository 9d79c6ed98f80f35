// The farm that the page opens with. The meadow in its southeast is left for the viewer to draw on.
import ./farm { Ground }
import ./grid { Cell, cell_count }
import ./landscaping
import ./world { World, ticks_per_second }

// The page opens this long after work began, so that there's already plenty to see.
pub const opening_seconds = 100

// On saved land the fields may be small, so the page opens sooner if the combines would be done by
// then.
pub fn is_time_to_open(world: World) -> Bool {
  jobs =
    world.ids_of(:combine).map(id => world.drivers[id].job).filter(job => job.field() is not none)
  is_half_done = not jobs.is_empty()
    and jobs.all(job => job is :working(course, step) and step >= course.last_step() / 2)
  is_half_done or world.now >= opening_seconds * ticks_per_second
}

fn at(x: Int, y: Int) -> Cell { Cell { x, y } }

pub const pond = at(22, 25)

// Each field has two corners, and the seconds that it takes to ripen.
const fields = [
  (at(25, 17), at(2, 3), 13),
  (at(28, 14), at(48, 2), 35),
  (at(52, 18), at(74, 4), 66),
  (at(14, 24), at(2, 41), 150),
  (at(40, 29), at(18, 41), 4),
  (at(44, 28), at(55, 42), 225),
]

// Each track is a list of the places where it bends.
const tracks: List<List<Cell>> = [
  [at(29, 21), at(20, 21), at(19, 20), at(11, 20), at(10, 21), at(0, 21)],
  [at(46, 21), at(59, 21), at(60, 22), at(75, 22)],
  [at(22, 21), at(22, 17)],
  [at(6, 21), at(6, 17)],
  [at(12, 20), at(12, 24)],
  [at(50, 21), at(50, 11), at(48, 11)],
  [at(50, 11), at(50, 7), at(52, 7)],
  [at(56, 21), at(56, 18)],
  [at(42, 26), at(42, 33)],
  [at(40, 33), at(44, 33)],
  [at(16, 20), at(16, 36), at(14, 36)],
  [at(16, 32), at(18, 32)],
  [at(30, 16), at(30, 14)],
]

pub fn new() -> World {
  var world = untilled()
  add_fields_and_tracks(edit world) catch refusal {
    panic("the home farm's plan is wrong: {refusal.name}")
  }

  world
}

// The yard, the pond and the trees, which are all that a viewer couldn't have drawn.
pub fn untilled() -> World {
  var world = World()
  for (center, radius) in [(pond, 2), (at(25, 25), 1)] {
    add_patch(edit world, center, radius, :water)
  }

  for (center, radius) in [
    (at(74, 42), 3), (at(71, 0), 2), (at(27, 27), 1), (at(53, 24), 1), (at(26, 0), 2),
  ] {
    add_patch(edit world, center, radius, :wood)
  }

  world
}

// The tracks go first, so that each field has its gates where they run into it.
fn add_fields_and_tracks(edit world: World) {
  for bends in tracks {
    for k in 1..bends.size {
      landscaping.change_ground(edit world, bends[k - 1].line_to(bends[k]), :lay_track)
    }
  }

  for (corner, opposite, seconds) in fields {
    landscaping.add_field(
      edit world,
      corner,
      opposite,
      ripening: seconds * ticks_per_second,
      squad_size: 1,
    )
  }
}

fn add_patch(edit world: World, center: Cell, radius: Int, ground: Ground) {
  for index in 0..cell_count {
    cell = Cell.from_index(index)
    if (cell.x - center.x).pow(2) + (cell.y - center.y).pow(2) <= radius * (radius + 1) {
      world.farm.set_ground(cell, ground)
    }
  }
}
