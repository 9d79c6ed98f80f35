// Says in a few words how a combine is getting on.
import ./rules/course { Course }
import ./rules/formation
import ./rules/grid { Cell }
import ./rules/machine { MachineId }
import ./rules/mowing
import ./rules/rendezvous
import ./rules/routes { Goal, has_way_to }
import ./rules/world { World, ticks_per_second }
import ./rules/yard

pub fn describe(world: World, combine: MachineId) -> Text {
  // One that's idle outside the yard is called shut in exactly when it's cut off from the silos.
  spec footprint = world.footprint(combine)
  spec is_cut_off = not has_way_to(world.farm, Goal { cells: [footprint.next] }, yard.past_pit)
  claim if world.drivers[combine].job == :idle and not yard.area.has(footprint.cell) {
    (result == "Shut in") == is_cut_off
  }

  // One that has stopped full says whether there's a way to it. It faces standing crop, so that way
  // ends at the cell that it has just cut its way through.
  spec is_unloading = rendezvous.is_unloading(world, combine)
  spec is_waiting =
    rendezvous.call_from(world, combine) is some(call) and call.has_stopped() and not is_unloading
  spec is_in_reach = has_way_to(world.farm, Goal { cells: [footprint.last] }, yard.past_pit)
  claim (result == "Full, stopped") == (is_waiting and is_in_reach)
  claim (result == "Full, shut in") == (is_waiting and not is_in_reach)

  // One that's standing for a mate says so, unless it's full or unloading.
  claim (result == "Held up")
    == (formation.is_held_up(world, combine) and not is_waiting and not is_unloading)

  match world.drivers[combine].job {
    :working(course, step) => describe_work(world, combine, course, step)
    :to_field(_) if formation.is_held_up(world, combine) => "Held up"
    :to_field(_) => "Off to a field"
    :to_silos | :tipping | :parking | :leaving_crop => "Heading home"
    _ if yard.area.has(world.footprint(combine).cell) => "Parked"
    _ if is_shut_in(world, world.footprint(combine).next) => "Shut in"
    else => "Heading home"
  }
}

fn is_shut_in(world: World, cell: Cell) -> Bool {
  not routes.can_reach(world.farm, cell, yard.past_pit)
}

fn describe_work(world: World, combine: MachineId, course: Course, step: Int) -> Text {
  if rendezvous.is_unloading(world, combine) { return "Unloading" }

  call = rendezvous.call_from(world, combine)
  if call?.has_stopped() == true {
    return if is_shut_in(world, world.footprint(combine).last) {
      "Full, shut in"
    } else {
      "Full, stopped"
    }
  }

  if formation.is_held_up(world, combine) { return "Held up" }
  if world.drivers[combine].speed == 0 and not mowing.is_ripe(world, course, step) {
    return "Not ripe yet"
  }

  stops_in = call?.stops_in else return "Finishing"
  "Full in {stops_in.ceil_div(ticks_per_second)} s"
}
