// Takes a machine that has no job home, where it tips its grain at the pit and parks in its bay.
import ./haulage
import ./machine { MachineId }
import ./traffic
import ./world { World }
import ./yard

const grain_tipped_per_tick = 120

// Sends a machine that has no job to the silos if it has any grain, and otherwise to its bay.
pub fn head_home(edit world: World, id: MachineId) {
  if world.drivers[id].job != :idle or waits_in_field(world, id) { return }
  if world.farm.machines[id].grain > 0 {
    traffic.send_to(edit world, id, :to_silos, yard.pit)
  } else if not yard.bay(id).is_met(world.footprint(id).next, world.footprint(id).heading()) {
    traffic.send_to(edit world, id, :parking, yard.bay(id))
  }
}

// A free cart stays on the stubble for as long as a combine is at work there.
fn waits_in_field(world: World, id: MachineId) -> Bool {
  world.farm.machines[id].kind == :cart
    and haulage.is_free(world, id)
    and world.ids_of(:combine).any(
      combine => world.drivers[combine].job is :working(course, _)
        and course.field.area.surrounds(world.footprint(id).tail)
        and course.field.area.surrounds(world.footprint(id).next)
    )
}

pub fn drive_to_silos(edit world: World, id: MachineId) {
  traffic.follow_route(edit world, id)
  if world.drivers[id].job == :to_silos and world.drivers[id].has_arrived() {
    world.drivers[id].job = :tipping
  }
}

pub fn tip(edit world: World, id: MachineId) {
  world.drivers[id].speed = 0
  if not world.farm.tip(id, grain_tipped_per_tick) { panic("a machine tipped away from the pit") }
  if world.farm.machines[id].grain == 0 { world.drivers[id].stand_down() }
}

pub fn park(edit world: World, id: MachineId) {
  traffic.follow_route(edit world, id)
  if world.drivers[id].has_arrived() { world.drivers[id].stand_down() }
}
