// The farm's machines: what each one is, where it stands and how much grain it holds.
import ./grid { Area, Cell, Heading }

// Grain is counted in whole kilograms.
pub const tank_capacity = 9_000
pub const cart_capacity = 18_000

pub table Kind | capacity: Int {
  combine      | tank_capacity
  cart         | cart_capacity
  drill        | 0
}

pub const fleet_size = 14
pub type MachineId = Int where 0 <= it < fleet_size

// A machine's nose is crossing `cell` on its way to `next`. The rest of it trails behind, through
// `last` and into `tail`.
pub data Footprint { tail: Cell, last: Cell, cell: Cell, next: Cell }

pub fn Footprint.heading(self) -> Heading { @cell.heading_to(@next) }

pub fn Footprint.advanced(self, to: Cell) -> Footprint {
  Footprint { tail: @last, last: @cell, cell: @next, next: to }
}

// A diagonal step brushes the two cells beside it, so those count as covered too.
pub fn Footprint.covers(self, cell: Cell) -> Bool {
  claim every (from, to) in [(@tail, @last), (@last, @cell), (@cell, @next)] {
    if (cell.x == from.x or cell.x == to.x) and (cell.y == from.y or cell.y == to.y) { result }
  }

  Area.between(@tail, @last).has(cell)
    or Area.between(@last, @cell).has(cell)
    or Area.between(@cell, @next).has(cell)
}

pub data Machine { kind: Kind, footprint: Footprint, grain: Int = 0 }

pub fn Machine.room(self) -> Int { @kind.capacity - @grain }
