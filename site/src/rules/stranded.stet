// Gets a machine out of the crop, where an undo or a shortage of seed has left it without a job.
import ./fieldwork
import ./grid { Cell, Heading }
import ./machine { MachineId }
import ./mowing { mowing_speed }
import ./traffic
import ./world { World }

// No route starts in standing crop, so a combine or a drill first drives over it to bare ground.
pub fn leave_crop(edit world: World, id: MachineId) {
  claim world.farm.crop == old world.farm.crop

  footprint = world.footprint(id)
  if world.farm.crop_at(footprint.next) == 0 { return world.drivers[id].stand_down() }
  may_go_on = traffic.has_way(edit world, id)
  if not world.drivers[id].roll(mowing_speed, may_go_on) { return }

  way_out = Heading.all.min_by(
    heading => crop_ahead(world, footprint.next, heading) + footprint.heading().turn_to(heading)
  )
  fieldwork.drive_in_field(edit world, id, way_out else panic("there are no headings"))
}

// How many cells of crop there are in a line, before the first that's bare.
fn crop_ahead(world: World, from: Cell, heading: Heading) -> Int {
  var count = 0, cell = from
  while world.farm.crop_at(cell) > 0 {
    cell = cell.neighbor(heading) else panic("a field has no headland")
    count += 1
  }

  count
}
