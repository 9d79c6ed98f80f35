// All that moves in the picture but has no effect on the rules. It follows the world tick by tick.
import shading { Vec2 }
import ../rules/machine { MachineId, fleet_size }
import ../rules/world { World, ticks_per_second }
import ./gulls { Gull, flock, fly }
import ./marks { Mark, Trail, softness_of }
import ./motes { Mote, emit }
import ./parts { Pose }
import ./rig { Rig }

const mark_length: F32 = 0.15
const wheel_offsets: [F32; 2] = [-0.22, 0.22]

// `marked_to` is where each machine's marks have got to.
pub type Animation {
  pub readonly rigs: List<Rig>,
  pub readonly motes: List<Mote> = [],
  pub readonly gulls: List<Gull> = flock(),
  pub trail: Trail = Trail(),
  marked_to: List<Pose>,
}

pub fn Animation.new(world: World) -> Animation {
  rigs = List.filled_by(fleet_size, id => Rig(world, id))
  Animation { marked_to: rigs.map(rear_axle), rigs }
}

pub fn Animation.tick(edit self, world: World) {
  for id in 0..fleet_size {
    @rigs[id].tick(world, id)
    if world.drivers[id].speed > 0 { @leave_marks(world, id) }
    emit(edit @motes, world, @rigs, id)
  }

  fly(edit @gulls, world, @rigs)
  if world.now % ticks_per_second == 0 { @motes.retain(mote => not mote.is_over(world.now)) }
}

fn rear_axle(rig: Rig) -> Pose { rig.section(1.15, 1.25) }

// A drill that's sowing wipes out the marks of the last harvest.
fn Animation.leave_marks(edit self, world: World, id: MachineId) {
  (from, to) = (@marked_to[id], rear_axle(@rigs[id]))
  if (to.at - from.at).length() < mark_length { return }
  @marked_to[id] = to
  if world.farm.machines[id].kind == :drill and @rigs[id].spread > 0.5 {
    @trail.add(Mark { from: from.point(-mark_length, 0), to: to.at, wipes: true })
  } else {
    softness = softness_of(world.farm.ground_at(world.footprint(id).last))
    for right in wheel_offsets {
      @trail.add(Mark { from: from.point(0, right), to: to.point(0, right), softness })
    }
  }
}

// The nearest machine that's within a finger's width of a place.
pub fn Animation.machine_at(self, at: Vec2) -> MachineId? {
  (distance, id) =
    try List.filled_by(fleet_size, k => ((@rigs[k].point_behind(0.7) - at).length(), k)).min()
  if distance < 1.5 { MachineId.of(id) } else { none }
}
