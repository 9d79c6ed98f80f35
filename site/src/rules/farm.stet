// The land, the machines on it and all of the grain. Other modules can only change a Farm through
// these methods, so its claims hold whatever the drivers, the dispatcher or the viewer do.
import ./grid { Cell, Heading, cell_count }
import ./machine { Footprint, Kind, Machine, MachineId, fleet_size }
import ./yard

pub const total_grain = 360_000

// A cart's nose runs ahead of the combine's, by up to this many cells if it's still turning in.
const spout_reach = 2

// A speed is in thousandths of a cell for each tick. Nothing can cross ground where it's 0.
pub table Ground | top_speed: Int {
  meadow         | 28
  track          | 84
  gate           | 64
  soil           | 60
  yard           | 52
  hedge          | 0
  wood           | 0
  water          | 0
  building       | 0
}

// `ground` and `crop` have an item for each cell.
pub type Farm {
  pub readonly ground: List<Ground>,
  pub readonly crop: List<Int>,
  pub readonly machines: List<Machine>,
  pub readonly silos: Int,
} where ground.size == cell_count and crop.size == cell_count and machines.size == fleet_size
  // No grain is ever made or lost.
  claim @crop.sum() + @machines.sum(machine => machine.grain) + @silos == total_grain
  // Nothing holds less than no grain, and no machine holds more than fits.
  claim @silos >= 0
  claim every grain in @crop { grain >= 0 }
  claim every machine in @machines { 0 <= machine.grain <= machine.kind.capacity }
  // There's no standing crop under any part of a cart.
  claim every machine in @machines {
    every cell: Cell {
      if machine.kind == :cart and machine.footprint.covers(cell) { @crop[cell.index()] == 0 }
    }
  }
  // A cart stays a cart, and no machine flattens the crop by driving.
  claim every method {
    every id: MachineId { @machines[id].kind == old @machines[id].kind }
  }
  claim every method except [sow, uproot, cut] { @crop == old @crop }
  // No machine jumps, so none gets to the pit or to a combine without driving there.
  claim every method {
    every id: MachineId { has_moved_one_step_at_most(old self, self, id) }
  }
  // Grain only enters the silos from a machine at the pit, unless a field is being cleared.
  claim every method except [uproot] {
    if @silos > old @silos {
      any id: MachineId { has_tipped(old self, self, id) }
    }
  }
  // Grain only leaves a machine at the pit, or from a combine into a cart that's beside it.
  claim every method {
    every id: MachineId {
      if grain_lost(old self, self, id) > 0 {
        has_tipped(old self, self, id)
          or any cart: MachineId { has_poured(old self, self, id, cart) }
      }
    }
  }

spec fn has_moved_one_step_at_most(before: Farm, after: Farm, id: MachineId) -> Bool {
  (from, to) = (before.machines[id].footprint.next, after.machines[id].footprint.next)
  -1 <= to.x - from.x <= 1 and -1 <= to.y - from.y <= 1
}

spec fn grain_lost(before: Farm, after: Farm, id: MachineId) -> Int {
  before.machines[id].grain - after.machines[id].grain
}

spec fn has_tipped(before: Farm, after: Farm, id: MachineId) -> Bool {
  before.machines[id].footprint.next == yard.past_pit
    and after.silos == before.silos + grain_lost(before, after, id)
}

spec fn has_poured(before: Farm, after: Farm, from: MachineId, into: MachineId) -> Bool {
  is_cart_beside_combine(before.machines[into], before.machines[from])
    and grain_lost(before, after, from) == -grain_lost(before, after, into)
}

spec fn is_cart_beside_combine(cart: Machine, combine: Machine) -> Bool {
  cart.kind == :cart
    and combine.kind == :combine
    and -2 <= cart.footprint.next.x - combine.footprint.next.x <= 2
    and -2 <= cart.footprint.next.y - combine.footprint.next.y <= 2
}

// A farm that's all meadow, with all of its grain in the silos.
pub fn Farm.new(fleet: [(Kind, Footprint)]) -> Farm {
  require fleet.size == fleet_size

  Farm {
    ground: List.filled(cell_count, Ground.meadow),
    crop: List.filled(cell_count, 0),
    machines: fleet.map(((kind, footprint)) => Machine { kind, footprint }),
    silos: total_grain,
  }
}

pub fn Farm.ground_at(self, cell: Cell) -> Ground { @ground[cell.index()] }

pub fn Farm.crop_at(self, cell: Cell) -> Int { @crop[cell.index()] }

pub fn Farm.cells_of(self, wanted: Ground) -> List<Cell> {
  var cells = List<Cell>()
  for index, ground in @ground {
    if ground == wanted { cells.push(Cell.from_index(index)) }
  }

  cells
}

pub fn Farm.set_ground(edit self, cell: Cell, ground: Ground) { @ground[cell.index()] = ground }

// ## Driving

pub fn Farm.is_open(self, cell: Cell) -> Bool {
  @ground_at(cell).top_speed > 0 and @crop_at(cell) == 0
}

// The cell that a step leads to, or none if that or a cell that the step brushes isn't open.
pub fn Farm.step_from(self, from: Cell, heading: Heading) -> Cell? {
  to = try from.neighbor(heading)
  if not @is_open(to) { return none }
  if from.x == to.x or from.y == to.y { return to }
  if @is_open(Cell { x: from.x, y: to.y }) and @is_open(Cell { x: to.x, y: from.y }) {
    to
  } else {
    none
  }
}

// Moves a machine on by one cell, over open ground. Returns false if the way is shut.
pub fn Farm.drive(edit self, id: MachineId, heading: Heading) -> Bool {
  spec before = old @machines[id].footprint
  claim match (old self).step_from(before.next, heading) {
    some(to) => result and @machines[id].footprint == before.advanced(to)
    none => not result and identical(self, old self)
  }

  to = @step_from(@machines[id].footprint.next, heading) else return false
  @machines[id].footprint = @machines[id].footprint.advanced(to)
  true
}

// Moves a combine or a drill along its row or out of it, where there may be crop.
pub fn Farm.drive_in_row(edit self, id: MachineId, to: Cell) {
  require @machines[id].kind != :cart
  require @machines[id].footprint.next.steps_to(to) == 1

  @machines[id].footprint = @machines[id].footprint.advanced(to)
}

// ## Moving grain

pub fn Farm.can_sow(self, cell: Cell, grain: Size) -> Bool {
  grain <= @silos
    and not @machines.any(machine => machine.kind == :cart and machine.footprint.covers(cell))
}

// A new crop takes all of its grain out of the silos, which is how the harvest can go on forever.
pub fn Farm.sow(edit self, cell: Cell, grain: Size) {
  claim @crop_at(cell) == old @crop_at(cell) + (if old @can_sow(cell, grain) { grain } else { 0 })

  if not @can_sow(cell, grain) { return }
  @silos -= grain
  @crop[cell.index()] += grain
}

// Returns a cell's crop to the silos, for when its field is taken away.
pub fn Farm.uproot(edit self, cell: Cell) {
  claim @crop_at(cell) == 0 and @silos == old @silos + old @crop_at(cell)

  @silos += @crop[cell.index()]
  @crop[cell.index()] = 0
}

// Cuts as much of the crop under a machine's nose as it has room for.
pub fn Farm.cut(edit self, id: MachineId) {
  spec before = old @machines[id]
  claim @machines[id].grain
    == before.grain + min(before.room(), (old self).crop_at(before.footprint.cell))

  index = @machines[id].footprint.cell.index()
  amount = min(@crop[index], @machines[id].room())
  @crop[index] -= amount
  @machines[id].grain += amount
}

// Pours up to `most` from a combine into a cart. Returns false unless the cart is beside it.
pub fn Farm.pour(edit self, from: MachineId, into: MachineId, most: Size) -> Bool {
  spec poured = min(most, min(old @machines[from].grain, old @machines[into].room()))
  claim result == is_cart_beside_combine(old @machines[into], old @machines[from])
  claim if result { @machines[from].grain == old @machines[from].grain - poured }
  claim if result { @machines[into].grain == old @machines[into].grain + poured }
  claim if not result { identical(self, old self) }

  if @machines[from].kind != :combine or @machines[into].kind != :cart { return false }
  if @machines[from].footprint.next.steps_to(@machines[into].footprint.next) > spout_reach {
    return false
  }

  amount = min(most, min(@machines[from].grain, @machines[into].room()))
  @machines[from].grain -= amount
  @machines[into].grain += amount
  true
}

// Tips up to `most` from a machine into the silos. Returns false unless it's at the pit.
pub fn Farm.tip(edit self, id: MachineId, most: Size) -> Bool {
  claim result == (old @machines[id].footprint.next == yard.past_pit)
  claim if result { @silos == old @silos + min(most, old @machines[id].grain) }
  claim if not result { identical(self, old self) }

  if @machines[id].footprint.next != yard.past_pit { return false }
  amount = min(most, @machines[id].grain)
  @machines[id].grain -= amount
  @silos += amount
  true
}

pub data Tally { standing: Int, in_tanks: Int, in_carts: Int, in_silos: Int }

// The four figures that the page shows.
pub fn Farm.tally(self) -> Tally {
  claim result.standing + result.in_tanks + result.in_carts + result.in_silos == 360_000
  claim result.standing == @crop.sum() and result.in_silos == @silos
  claim result.in_carts
    == @machines.sum(machine => if machine.kind == :cart { machine.grain } else { 0 })

  var in_tanks = 0, in_carts = 0
  for id, machine in @machines {
    invariant in_tanks + in_carts == @machines[..id].sum(counted => counted.grain)

    if machine.kind == :cart { in_carts += machine.grain } else { in_tanks += machine.grain }
  }

  Tally { standing: @crop.sum(), in_tanks, in_carts, in_silos: @silos }
}
