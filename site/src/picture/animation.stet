// All that moves in the picture but has no effect on the rules. It follows the world tick by tick.
import ../rules/machine { fleet_size }
import ../rules/world { World }
import ./rig { Rig }

pub type Animation { pub readonly rigs: List<Rig> }

pub fn Animation.new(world: World) -> Animation {
  Animation { rigs: List.filled_by(fleet_size, id => Rig(world, id)) }
}

pub fn Animation.tick(edit self, world: World) {
  for id in 0..fleet_size { @rigs[id].tick(world, id) }
}
