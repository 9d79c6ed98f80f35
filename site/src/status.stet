// Says in a few words how a combine is getting on.
import ./rules/grid { Cell }
import ./rules/machine { MachineId }
import ./rules/rendezvous
import ./rules/routes { Goal, has_way_to }
import ./rules/world { World, ticks_per_second }
import ./rules/yard

pub fn describe(world: World, combine: MachineId) -> Text {
  // One that's idle outside the yard is called shut in exactly when it's cut off from the silos.
  spec footprint = world.footprint(combine)
  spec is_cut_off = not has_way_to(world.farm, Goal { cells: [footprint.next] }, yard.past_pit)
  claim if world.drivers[combine].job == :idle and not yard.area.has(footprint.cell) {
    (result == "Shut in") == is_cut_off
  }

  // One that has stopped full says whether there's a way to it. It faces standing crop, so that way
  // ends at the cell that it has just cut its way through.
  spec is_waiting = rendezvous.call_from(world, combine) is some(call)
    and call.has_stopped()
    and not rendezvous.is_unloading(world, combine)
  spec is_in_reach = has_way_to(world.farm, Goal { cells: [footprint.last] }, yard.past_pit)
  claim (result == "Full, stopped") == (is_waiting and is_in_reach)
  claim (result == "Full, shut in") == (is_waiting and not is_in_reach)

  match world.drivers[combine].job {
    :working(_, _) => describe_work(world, combine)
    :to_field(_) => "Off to a field"
    :to_silos | :tipping | :parking => "Heading home"
    _ if yard.area.has(world.footprint(combine).cell) => "Parked"
    _ if is_shut_in(world, world.footprint(combine).next) => "Shut in"
    else => "Heading home"
  }
}

fn is_shut_in(world: World, cell: Cell) -> Bool {
  not routes.can_reach(world.farm, cell, yard.past_pit)
}

fn describe_work(world: World, combine: MachineId) -> Text {
  if rendezvous.is_unloading(world, combine) { return "Unloading" }

  call = rendezvous.call_from(world, combine) else return "Finishing"
  if not call.has_stopped() {
    return "Full in {call.stops_in.ceil_div(ticks_per_second)} s"
  }

  if is_shut_in(world, world.footprint(combine).last) { "Full, shut in" } else { "Full, stopped" }
}
