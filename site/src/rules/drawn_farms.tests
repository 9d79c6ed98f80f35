// Farms such as a viewer might draw. They're grown from a seed, since corners that are generated
// directly seldom make a field that fits.
import random { Rng }
import ./grid { Area, Cell, columns, rows }
import ./helpers { at, inside, shut_gates }
import ./landscaping { Change }
import ./world { World }
import ./yard

pub fn any_cell(edit rng: Rng) -> Cell { Cell { x: rng.below(columns), y: rng.below(rows) } }

// It has tracks and up to five fields, and no work has begun.
pub fn drawn_farm(edit rng: Rng) -> World {
  var world = World()
  for _ in 0..rng.below(4) { draw_line(edit world, edit rng, :lay_track) }
  for _ in 0..2 + rng.below(4) { draw_field(edit world, edit rng) }

  world
}

// Does one of the things that a viewer can.
pub fn meddle(edit world: World, edit rng: Rng) {
  match rng.below(10) {
    0 => draw_field(edit world, edit rng)
    1 => landscaping.remove_field(edit world, any_cell(edit rng))
    2 | 3 => draw_line(edit world, edit rng, :lay_track)
    4 => draw_line(edit world, edit rng, :clear)
    5 | 6 => world.carts_on_duty = rng.below(yard.cart_count + 1)
    7 => shut_gate(edit world, edit rng)
    else => shut_in_a_cart(edit world)
  }
}

// Taps some fields with the Squad tool, some of them more than once.
pub fn change_squads(edit world: World, edit rng: Rng) {
  for plot in copy world.plots {
    for _ in 0..rng.below(4) {
      landscaping.change_squad(edit world, inside(plot)) catch :no_room_for_squad {}
    }
  }
}

// Tries again if it's refused, and in the end gives up. The field gets one combine.
pub fn draw_field(edit world: World, edit rng: Rng) {
  for _ in 0..50 {
    landscaping.add_field(
      edit world,
      any_cell(edit rng),
      any_cell(edit rng),
      squad_size: 1,
    ) catch _ {
      continue
    }

    return
  }
}

// Draws a field west of the yard, which has from 2 to 10 rows and starts from any corner. Returns
// how many cells of crop it should have.
pub fn draw_west_field(edit world: World, edit rng: Rng) -> ignorable Int {
  (length, row_count) = (12 + rng.below(15), 2 + rng.below(9))
  (left, top) = (26 - length, rng.below(25))
  (xs, ys) = ([left, left + length + 3], [top, top + row_count + 3])
  (x, y) = (rng.below(2), rng.below(2))
  landscaping.add_field(edit world, at(xs[x], ys[y]), at(xs[1 - x], ys[1 - y]))
  length * row_count
}

// Two corners for a field whose hedge is in line with another's, or right beside that line.
pub fn corners_beside(area: Area, edit rng: Rng) -> (Cell, Cell)? {
  x = if rng.below(2) == 0 { area.left - rng.below(2) } else { area.right + rng.below(2) }
  y = if rng.below(2) == 0 { area.top - rng.below(2) } else { area.bottom + rng.below(2) }
  (corner, opposite) = (any_cell(edit rng), any_cell(edit rng))
  (
    try Cell.at(x, corner.y),
    try Cell.at(opposite.x, if rng.below(2) == 0 { y } else { opposite.y }),
  )
}

fn draw_line(edit world: World, edit rng: Rng, change: Change) {
  (from, to) = (any_cell(edit rng), any_cell(edit rng))
  landscaping.change_ground(edit world, from.line_to(to), change) catch :machine_in_the_way {}
}

fn shut_gate(edit world: World, edit rng: Rng) {
  gate = rng.choice(world.farm.cells_of(:gate)) else return
  landscaping.change_ground(edit world, [gate], :toggle_gate) catch :machine_in_the_way {}
}

fn shut_in_a_cart(edit world: World) {
  cells = world.ids_of(:cart).map(cart => world.footprint(cart).tail)
  pen = world.plots.find_where(plot => cells.any(cell => plot.field.area.surrounds(cell)))
    else return
  shut_gates(edit world, pen) catch :machine_in_the_way {}
}
