// Shows what the dispatcher is thinking: where each tank will fill, and each cart's way to meet it.
import shading { Vec2, srgb, white }
import ../rules/driver { Meeting }
import ../rules/machine { MachineId }
import ../rules/rendezvous { Call }
import ../rules/world { World }
import ./overlay { Ink, dot, ring }
import ./shapes { between, center_of }

const route_blue = srgb(0x40b4ff)
const alarm_red = srgb(0xff3828)

pub fn inks(world: World) -> List<Ink> {
  var drawn = List<Ink>()
  for id, driver in world.drivers {
    if driver.job is :to_meeting(_) { add_route(edit drawn, world, id) }
    if driver.job.meeting() is some(meeting) and not rendezvous.is_pouring(world, id) {
      drawn.push(ring(meeting_place(meeting), 0.36, route_blue))
    }

    if rendezvous.call_from(world, id) is some(call) and not rendezvous.is_unloading(world, id) {
      add_stop(edit drawn, call, world.now)
    }
  }

  drawn
}

pub fn meeting_place(meeting: Meeting) -> Vec2 {
  center_of(meeting.course.field.level_with(meeting.step, meeting.row() - 1))
}

fn add_route(edit drawn: List<Ink>, world: World, cart: MachineId) {
  var from = world.footprint(cart).next
  for heading in reverse world.drivers[cart].route {
    to = from.neighbor(heading) else panic("a route leaves the map")
    drawn.push(dot(between(from, to), 0.16, route_blue))
    from = to
  }
}

// The mark turns red and sends out ripples once the combine has had to stop there.
fn add_stop(edit drawn: List<Ink>, call: Call, now: Int) {
  at = center_of(call.meeting.course.cell_at(call.stop))
  color = if call.has_stopped() { alarm_red } else { white }
  drawn.extend([ring(at, 0.3, color), dot(at, 0.18, color)])
  if call.has_stopped() { drawn.push(ring(at, 0.3 + F32(now % 60) / 50, color)) }
}
