// Everything that the simulation knows. It's all in whole numbers, so a run can be repeated
// exactly.
import ./driver { Driver }
import ./farm { Farm }
import ./machine { Footprint, MachineId, fleet_size }
import ./traffic
import ./yard

pub const ticks_per_second = 60

// `drivers` has one for each of the farm's machines, and `now` counts ticks.
pub data World { farm: Farm, drivers: List<Driver>, now: Int = 0 }

pub fn World.new() -> World {
  World { farm: yard.bare_farm(), drivers: List.filled(fleet_size, Driver {}) }
}

pub fn World.footprint(self, id: MachineId) -> Footprint { @farm.machines[id].footprint }

pub fn World.tick(edit self) {
  for id in 0..fleet_size {
    match @drivers[id].job {
      :idle | :parking => traffic.follow_route(edit self, id)
    }
  }

  @now += 1
}

pub fn World.run(edit self, seconds: Int) {
  for _ in 0..seconds * ticks_per_second { @tick() }
}
