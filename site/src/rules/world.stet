// Everything that the simulation knows. It's all in whole numbers, so a run can be repeated
// exactly.
import ./assignment
import ./crop { Growth, Plot, Stage }
import ./driver { Driver }
import ./farm { Farm }
import ./field { Field }
import ./fieldwork
import ./grid { cell_count }
import ./haulage
import ./homeward
import ./machine { Footprint, Kind, MachineId, fleet_size }
import ./rendezvous
import ./stranded
import ./traffic
import ./yard

pub const ticks_per_second = 60

// `drivers` has one for each of the farm's machines, `growth` has one for each cell, and `now`
// counts ticks.
pub data World {
  farm: Farm,
  drivers: List<Driver>,
  plots: List<Plot> = [],
  growth: List<Growth>,
  carts_on_duty: Int = 4,
  now: Int = 0,
} where drivers.size == fleet_size

pub fn World.new() -> World {
  World {
    farm: yard.bare_farm(),
    drivers: List.filled(fleet_size, Driver {}),
    growth: List.filled(cell_count, Growth {}),
  }
}

pub fn World.footprint(self, id: MachineId) -> Footprint { @farm.machines[id].footprint }

pub fn World.ids_of(self, kind: Kind) -> List<MachineId> {
  claim every id: MachineId { result.has(id) == (@farm.machines[id].kind == kind) }

  var ids = List<MachineId>()
  for id, machine in @farm.machines {
    if machine.kind == kind { ids.push(id) }
  }

  ids
}

pub fn World.cart_serving(self, combine: MachineId) -> MachineId? {
  MachineId.of(try @drivers.find_where(driver => driver.job.meeting()?.combine == combine))
}

pub fn World.set_stage(edit self, field: Field, stage: Stage) {
  for edit plot in @plots {
    if plot.field == field { plot.stage = stage }
  }
}

// Plans are made once a second, on different ticks so that no one frame has all of the work.
pub fn World.tick(edit self) {
  // Without these, a farm's silos can only gain what's tipped at the pit.
  claim never uses Farm.uproot
  claim never uses Farm.new

  match @now % ticks_per_second {
    0 => assignment.assign_fields(edit self)
    20 => {
      for cart in @ids_of(:cart) {
        haulage.release_cart(edit self, cart)
        haulage.update_meeting(edit self, cart)
      }

      haulage.dispatch_carts(edit self)
    }
    40 => for id in 0..fleet_size { homeward.head_home(edit self, id) }
    else => {}
  }

  for id in 0..fleet_size {
    was_busy = @drivers[id].job != :idle
    @do_job(id)
    if was_busy { homeward.head_home(edit self, id) }
  }

  @now += 1
}

fn World.do_job(edit self, id: MachineId) {
  match @drivers[id].job {
    :idle => traffic.follow_route(edit self, id)
    :parking => homeward.park(edit self, id)
    :to_field(posting) => fieldwork.drive_to_field(edit self, id, posting)
    :working(course, step) => fieldwork.work(edit self, id, course, step)
    :to_meeting(meeting) => rendezvous.drive_to_meeting(edit self, id, meeting)
    :alongside(meeting) => rendezvous.run_alongside(edit self, id, meeting)
    :to_silos => homeward.drive_to_silos(edit self, id)
    :tipping => homeward.tip(edit self, id)
    :leaving_crop => stranded.leave_crop(edit self, id)
  }
}

pub fn World.run(edit self, seconds: Int) {
  for _ in 0..seconds * ticks_per_second { @tick() }
}
