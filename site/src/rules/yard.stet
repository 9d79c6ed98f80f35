// The farmyard, which has the silos, the pit that feeds them, and a bay for every machine.
import ./farm { Farm }
import ./grid { Area, Cell }
import ./machine { Footprint, Kind, MachineId, fleet_size }
import ./routes { Goal }

pub const area = Area { left: 30, top: 17, right: 45, bottom: 26 }
pub const buildings = Area { left: 31, top: 17, right: 44, bottom: 19 }

// A machine whose nose is at the edge of this cell has its load over the pit.
pub const past_pit = Cell { x: 39, y: 20 }
pub const pit = Goal { cells: [past_pit], heading: :east }

pub const combine_count = 6
pub const cart_count = 6

pub fn kind_of(id: MachineId) -> Kind {
  if id < combine_count {
    :combine
  } else if id < combine_count + cart_count {
    :cart
  } else {
    :drill
  }
}

// The machines of each kind are numbered from 1.
pub fn number_of(id: MachineId) -> Int {
  match kind_of(id) {
    :combine => id + 1
    :cart => id - combine_count + 1
    :drill => id - combine_count - cart_count + 1
  }
}

pub fn parked(id: MachineId) -> Footprint {
  x = area.left + 1 + id
  Footprint {
    tail: Cell { x, y: 25 },
    last: Cell { x, y: 24 },
    cell: Cell { x, y: 23 },
    next: Cell { x, y: 22 },
  }
}

pub fn bay(id: MachineId) -> Goal { Goal { cells: [parked(id).next], heading: :north } }

// A farm that has nothing but its yard, with every machine in its bay.
pub fn bare_farm() -> Farm {
  var farm = Farm(List.filled_by(fleet_size, id => (kind_of(id), parked(id))))
  for cell in area.cells() {
    farm.set_ground(cell, if buildings.has(cell) { :building } else { :yard })
  }

  farm
}
