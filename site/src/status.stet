// Says in a few words how a combine is getting on.
import ./rules/machine { MachineId }
import ./rules/rendezvous
import ./rules/routes { Goal, Survey, has_way_to }
import ./rules/world { World, ticks_per_second }
import ./rules/yard

pub fn describe(world: World, combine: MachineId) -> Text {
  // One that's idle outside the yard is called shut in exactly when it's cut off from the silos.
  spec footprint = world.footprint(combine)
  spec is_cut_off = not has_way_to(world.farm, Goal { cells: [footprint.next] }, yard.past_pit)
  claim if world.drivers[combine].job == :idle and not yard.area.has(footprint.cell) {
    (result == "Shut in") == is_cut_off
  }

  // One that has stopped full says whether there's a way to it. It faces standing crop, so that way
  // ends at the cell that it has just cut its way through.
  spec is_waiting = rendezvous.call_from(world, combine) is some(call)
    and call.has_stopped()
    and not rendezvous.is_unloading(world, combine)
  spec is_in_reach = has_way_to(world.farm, Goal { cells: [footprint.last] }, yard.past_pit)
  claim (result == "Full, stopped") == (is_waiting and is_in_reach)
  claim (result == "Full, shut in") == (is_waiting and not is_in_reach)

  match world.drivers[combine].job {
    :working(_, _) => describe_work(world, combine)
    :to_field(_) => "Off to a field"
    :to_silos | :tipping | :parking => "Heading home"
    _ if yard.area.has(world.footprint(combine).cell) => "Parked"
    else => if is_shut_in(world, combine) { "Shut in" } else { "Heading home" }
  }
}

// This is asked on every frame. It surveys outward from the combine, which is quick if it's shut
// in.
fn is_shut_in(world: World, combine: MachineId) -> Bool {
  Survey(world.farm, Goal { cells: [world.footprint(combine).next] }).ticks_from(yard.past_pit)
    is none
}

fn describe_work(world: World, combine: MachineId) -> Text {
  if rendezvous.is_unloading(world, combine) { return "Unloading" }

  call = rendezvous.call_from(world, combine) else return "Finishing"
  if call.has_stopped() {
    "Full, stopped"
  } else {
    "Full in {call.stops_in.ceil_div(ticks_per_second)} s"
  }
}
