// The land without the harvest, which is all that the viewer's drawing comes to.
import ./farm { Ground }
import ./field { Field }
import ./grid { Cell, cell_count }
import ./landscaping
import ./world { World }

// A field's combine starts from `corner`.
pub data Outline { corner: Cell, opposite: Cell }

// `fields` has the oldest first, and `ground` has an item for each cell.
pub data Land { fields: List<Outline>, ground: List<Ground> } where ground.size == cell_count

pub fn Land.of(world: World) -> Land {
  Land { fields: world.plots.map(plot => outline_of(plot.field)), ground: world.farm.ground }
}

fn outline_of(field: Field) -> Outline {
  (corner, opposite) = field.corners()
  Outline { corner, opposite }
}

// A farm on this land where no work has begun. The ground is copied and not drawn again, since
// drawing a field makes gates. Returns none if a field is too small.
pub fn Land.new_world(self) -> World? {
  claim if result is some(world) { Land.of(world) == self }

  var world = World()
  for index, ground in @ground { world.farm.set_ground(Cell.from_index(index), ground) }
  for outline in @fields {
    landscaping.add_plot(edit world, try Field.between(outline.corner, outline.opposite))
  }

  world
}
