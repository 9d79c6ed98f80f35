// Chooses which machine the camera follows.
import ./rules/driver { Job }
import ./rules/machine { MachineId, fleet_size }
import ./rules/world { World }

// On a tour the drone moves on by itself to whatever is most worth watching.
pub type Flight = grounded | following(MachineId) | touring(MachineId)

pub fn Flight.subject(self) -> MachineId? {
  match self {
    :grounded => none
    :following(id) | :touring(id) => id
  }
}

pub fn start_tour(world: World) -> Flight { :touring(best_subject(world, 0)) }

// A tour stays with a machine that's driving to the silos or tipping. It leaves any other for one
// that's more worth watching, so it doesn't follow a cart that waits in the field with its load.
pub fn Flight.updated(self, world: World) -> Flight {
  :touring(id) = self else return self
  if world.drivers[id].job is :to_silos | :tipping {
    self
  } else {
    :touring(best_subject(world, id))
  }
}

fn best_subject(world: World, current: MachineId) -> MachineId {
  var best = current
  for id in 0..fleet_size {
    if interest(world.drivers[id].job) > interest(world.drivers[best].job) { best = id }
  }

  best
}

fn interest(job: Job) -> Int {
  match job {
    :to_meeting(_) | :alongside(_) => 3
    :working(_, _) => 2
    :to_field(_) | :to_silos | :tipping | :leaving_crop => 1
    :idle | :parking => 0
  }
}
