// Says in a few words how a combine is getting on.
import ./rules/machine { MachineId }
import ./rules/rendezvous
import ./rules/world { World, ticks_per_second }
import ./rules/yard

pub fn describe(world: World, combine: MachineId) -> Text {
  match world.drivers[combine].job {
    :working(_, _) => describe_work(world, combine)
    :to_field(_) => "Off to a field"
    :to_silos | :tipping | :parking => "Heading home"
    else => if yard.area.has(world.footprint(combine).cell) { "Parked" } else { "Shut in" }
  }
}

fn describe_work(world: World, combine: MachineId) -> Text {
  if rendezvous.is_unloading(world, combine) { return "Unloading" }

  call = rendezvous.call_from(world, combine) else return "Finishing"
  if call.has_stopped() {
    "Full, stopped"
  } else {
    "Full in {call.stops_in.ceil_div(ticks_per_second)} s"
  }
}
