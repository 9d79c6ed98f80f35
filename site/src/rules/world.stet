// Everything that the simulation knows. It's all in whole numbers, so a run can be repeated
// exactly.
import ./crop { Growth, Plot }
import ./driver { Driver }
import ./farm { Farm }
import ./fieldwork
import ./grid { cell_count }
import ./machine { Footprint, Kind, MachineId, fleet_size }
import ./traffic
import ./yard

pub const ticks_per_second = 60

// `drivers` has one for each of the farm's machines, `growth` has one for each cell, and `now`
// counts ticks.
pub data World {
  farm: Farm,
  drivers: List<Driver>,
  plots: List<Plot> = [],
  growth: List<Growth>,
  now: Int = 0,
}

pub fn World.new() -> World {
  World {
    farm: yard.bare_farm(),
    drivers: List.filled(fleet_size, Driver {}),
    growth: List.filled(cell_count, Growth {}),
  }
}

pub fn World.footprint(self, id: MachineId) -> Footprint { @farm.machines[id].footprint }

pub fn World.ids_of(self, kind: Kind) -> List<MachineId> {
  var ids = List<MachineId>()
  for id, machine in @farm.machines {
    if machine.kind == kind { ids.push(id) }
  }

  ids
}

pub fn World.tick(edit self) {
  if @now % ticks_per_second == 0 { fieldwork.assign_fields(edit self) }

  for id in 0..fleet_size {
    match @drivers[id].job {
      :idle | :parking => traffic.follow_route(edit self, id)
      :to_field(field) => fieldwork.drive_to_field(edit self, id, field)
      :working(field, step) => fieldwork.work(edit self, id, field, step)
    }
  }

  @now += 1
}

pub fn World.run(edit self, seconds: Int) {
  for _ in 0..seconds * ticks_per_second { @tick() }
}
