// The changes that the viewer can make to the land.
import ./crop { Growth, Plot, seed_for, yield_at }
import ./farm { Farm, Ground }
import ./field { Field }
import ./grid { Area, Cell, Heading, straight_headings, whole_map }
import ./machine { fleet_size }
import ./routes { Goal, Survey }
import ./sowing
import ./squads
import ./traffic
import ./world { World, ticks_per_second }
import ./yard

pub table Refusal    | reason: Str {
  too_small          | "Drag out a larger field, so that a combine has room to turn."
  land_in_use        | "A field can't overlap another field, the yard or the pond."
  machine_in_the_way | "A machine is in the way. Try again once it has passed."
  too_little_grain   | "The silos don't hold enough grain to sow that yet."
  no_hedge           | "A gate has to go in a hedge."
  no_field           | "There's no field there. Tap inside one to change its squad."
  no_room_for_squad  | "This field's rows are too short for more than one combine."
}

// A new field ripens in moments, from its first row to its last, so the viewer doesn't have to
// wait.
const quick_ripening = 5 * ticks_per_second

// Why a field can't be made between two corners, or none if it can.
pub fn field_refusal(farm: Farm, corner: Cell, opposite: Cell) -> Refusal? {
  field = Field.between(corner, opposite) else return :too_small
  cells = field.area.cells()
  if not cells.all(cell => can_enclose(farm.ground_at(cell), field.area.surrounds(cell))) {
    return :land_in_use
  }

  if cells.any(cell => is_under_machine(farm, cell)) { return :machine_in_the_way }
  if seed_for(field) > farm.silos { :too_little_grain } else { none }
}

// Two fields may share a hedge.
table can_enclose(ground: Ground, is_inside_hedge: Bool) -> Bool {
  :meadow or :track or :wood | _     => true
  :hedge or :gate            | false => true
  _                          | _     => false
}

fn is_under_machine(farm: Farm, cell: Cell) -> Bool {
  farm.machines.any(machine => machine.footprint.covers(cell))
}

// Its squad is as large as it can be, unless a size is given.
pub fn add_field(
  edit world: World,
  corner: Cell,
  opposite: Cell,
  ripening: Int = quick_ripening,
  squad_size: Int? = none,
) {
  if field_refusal(world.farm, corner, opposite) is some(refusal) { fail refusal }
  field = Field.between(corner, opposite) else fail Refusal.too_small
  before = Survey(world.farm, yard.pit)

  for cell in field.area.cells() {
    world.farm.set_ground(cell, enclosed_ground(world.farm, field.area, cell))
  }

  add_plot(edit world, field, squad_size else field.squad_limit(), ripening)
  keep_ways_open(edit world.farm, field.area, before)
  replan(edit world)
}

// Puts a field to work, without changing the ground. It's sown at once if the silos can cover it,
// and otherwise waits for a drill.
pub fn add_plot(edit world: World, field: Field, squad_size: Int, ripening: Int = quick_ripening) {
  require 1 <= squad_size <= field.squad_limit()

  claim world.farm.ground == old world.farm.ground
  claim world.plots.map(plot => (plot.field, plot.squad_size))
    == old world.plots.map(plot => (plot.field, plot.squad_size)) + [(field, squad_size)]

  if seed_for(field) > world.farm.silos {
    return world.plots.push(Plot { field, stage: :stubble(world.now), squad_size })
  }

  cells = field.crop_cells()
  for delay, cell in cells {
    world.farm.sow(cell, yield_at(cell))
    sown_at = world.now + delay
    world.growth[cell.index()] = Growth { sown_at, ripe_at: sown_at + ripening }
  }

  plot = Plot { field, stage: :sown(sowing.ready_at(world, field)), squad_size }
  world.plots.push(plot)
}

// The hedge gets a gate wherever a track runs into it, except at a corner, where one would lead
// nowhere.
fn enclosed_ground(farm: Farm, area: Area, cell: Cell) -> Ground {
  if area.surrounds(cell) { return :soil }
  is_corner = [area.left, area.right].has(cell.x) and [area.top, area.bottom].has(cell.y)
  outside =
    Heading.all.filter_map(heading => cell.neighbor(heading)).filter(near => not area.has(near))
  match farm.ground_at(cell) {
    :gate => :gate
    :track if not is_corner and outside.any(near => farm.ground_at(near) == :track) => :gate
    else => :hedge
  }
}

// Gives a new field the gates that it needs, so that it can be reached, and so can all the ground
// that could be `before` it was made.
fn keep_ways_open(edit farm: Farm, area: Area, before: Survey) {
  var to_silos = Survey(farm, yard.pit)
  if to_silos.ticks_from(Cell { x: area.left + 1, y: area.top + 1 }) is none {
    open_gate_toward(edit farm, area, to_silos)
    to_silos = Survey(farm, yard.pit)
  }

  // The nearest goes first, so that its gate is where the old way ran.
  cut_off = whole_map.cells()
    .filter(cell => before.ticks_from(cell) is not none and to_silos.ticks_from(cell) is none)
    .sorted_by(cell => before.ticks_from(cell) else panic("it had a way"))
  for cell in cut_off {
    if area.has(cell) or to_silos.ticks_from(cell) is not none { continue }
    to_cell = Survey(farm, Goal { cells: [cell] })
    open_gate_toward(edit farm, area, to_cell)
    to_silos = Survey(farm, yard.pit)
  }
}

// Opens a field's hedge on the quickest way to a survey's goal, if there's any. A corner is a last
// resort, since the next piece of hedge has to go too.
fn open_gate_toward(edit farm: Farm, area: Area, survey: Survey) {
  var choices = List<(List<Cell>, Int)>()
  for cell in area.cells() {
    for inward in straight_headings {
      outside = cell.neighbor(inward.reversed()) else continue
      if area.has(outside) { continue }
      ticks = survey.ticks_from(outside) else continue
      next = cell.neighbor(inward) else panic("a field is too thin")
      choices.push((if area.surrounds(next) { [cell] } else { [cell, next] }, ticks))
    }
  }

  (gates, _) = choices.min_by(((cells, ticks)) => (cells.size, ticks)) else return
  for gate in gates { farm.set_ground(gate, :gate) }
}

// Turns the field around a cell back into meadow, apart from any hedge that another field shares.
pub fn remove_field(edit world: World, inside: Cell) {
  index = world.plots.find_where(plot => plot.field.area.surrounds(inside)) else return
  field = world.plots.remove(index).field
  for cell in field.area.cells() {
    world.farm.uproot(cell)
    if not world.plots.any(plot => plot.field.area.has(cell)) {
      world.farm.set_ground(cell, :meadow)
    }
  }

  for edit driver in world.drivers {
    if driver.job.field() == field or driver.job.meeting()?.course.field == field {
      driver.stand_down()
    }
  }

  replan(edit world)
}

// Adds a combine to the squad of the field around a cell, or goes from its limit back to one.
pub fn change_squad(edit world: World, inside: Cell) {
  spec tapped = (old world.plots).find_where(plot => plot.field.area.surrounds(inside))
  claim succeeds == (tapped is some(k) and (old world.plots)[k].field.squad_limit() > 1)
  claim if fails { identical(world, old world) }
  claim world.farm == old world.farm and world.plots.size == old world.plots.size
  claim every k, was in old world.plots {
    world.plots[k].squad_size
      == if tapped != k {
        was.squad_size
      } else if was.squad_size == was.field.squad_limit() {
        1
      } else {
        was.squad_size + 1
      }
  }

  index =
    world.plots.find_where(plot => plot.field.area.surrounds(inside)) else fail Refusal.no_field
  field = copy world.plots[index].field
  if field.squad_limit() == 1 { fail Refusal.no_room_for_squad }
  world.plots[index].squad_size = world.plots[index].squad_size % field.squad_limit() + 1
  squads.regroup(edit world, field)
}

pub type Change = lay_track | toggle_gate | clear

table changed(ground: Ground, change: Change) -> Ground {
  :meadow or :wood | :lay_track                 => :track
  :hedge           | :lay_track or :toggle_gate => :gate
  :gate            | :toggle_gate or :clear     => :hedge
  :track or :wood  | :clear                     => :meadow
  _                | _                          => ground
}

// Makes a change to each cell of a line that it applies to.
pub fn change_ground(edit world: World, line: [Cell], change: Change) {
  cells = line + (if change == :lay_track { corners_needed(world.farm, line) } else { [] })
  affected =
    cells.filter(cell => changed(world.farm.ground_at(cell), change) != world.farm.ground_at(cell))
  if affected.any(
    cell => world.farm.ground_at(cell) == :gate and is_under_machine(world.farm, cell)
  ) {
    fail Refusal.machine_in_the_way
  }

  for cell in affected {
    world.farm.set_ground(cell, changed(world.farm.ground_at(cell), change))
  }

  if not affected.is_empty() { replan(edit world) }
}

// No machine fits diagonally between two solid cells, so there a track has to go round by one of
// them.
fn corners_needed(farm: Farm, line: [Cell]) -> List<Cell> {
  var corners = List<Cell>()
  for k in 1..line.size {
    (from, to) = (line[k - 1], line[k])
    if not from.heading_to(to).is_diagonal() { continue }
    sides = [Cell { x: from.x, y: to.y }, Cell { x: to.x, y: from.y }]
    if sides.any(side => farm.ground_at(side).top_speed > 0) { continue }
    corner = sides.first_where(side => changed(farm.ground_at(side), :lay_track).top_speed > 0)
    corners.push(corner else continue)
  }

  corners
}

// Any change may have opened a quicker way for a driver, or shut the one that they were taking.
pub fn replan(edit world: World) {
  for id in 0..fleet_size { traffic.reroute(edit world, id) }
}
