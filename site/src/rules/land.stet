// The land without the harvest, which is all that the viewer's drawing comes to.
import json { Json }
import ./crop { Plot }
import ./farm { Ground }
import ./field { Field }
import ./grid { Area, Cell, cell_count }
import ./home_farm
import ./landscaping
import ./world { World }

// A field's combines start from `corner`. Land that was saved before there were squads has no
// sizes.
pub data Outline { corner: Cell, opposite: Cell, squad_size: Int = 1 }
Outline is Json

// `fields` has the oldest first, and `ground` has an item for each cell.
pub data Land { fields: List<Outline>, ground: List<Ground> } where ground.size == cell_count
Land is Json { is_saved = true }

pub fn Land.of(world: World) -> Land {
  Land { fields: world.plots.map(outline_of), ground: world.farm.ground }
}

fn outline_of(plot: Plot) -> Outline {
  (corner, opposite) = plot.field.corners()
  Outline { corner, opposite, squad_size: plot.squad_size }
}

// A farm on this land where no work has begun, or none if nobody could have drawn it. The ground is
// copied and not drawn again, since drawing a field makes gates.
pub fn Land.new_world(self) -> World? {
  claim if result is some(world) { Land.of(world) == self }

  if not @has_possible_ground() { return none }
  var world = World()
  for index, ground in @ground {
    invariant every earlier in 0..index { world.farm.ground[earlier] == @ground[earlier] }

    world.farm.set_ground(Cell.from_index(index), ground)
  }

  for outline in @fields {
    field = try Field.between(outline.corner, outline.opposite)
    if not (1 <= outline.squad_size <= field.squad_limit()) { return none }
    landscaping.add_plot(edit world, field, outline.squad_size)
  }

  world
}

// Where a cell is among the fields.
type Zone = between_fields | on_hedge | inside_hedge

fn Land.has_possible_ground(self) -> Bool {
  var zones = List.filled(cell_count, Zone.between_fields)
  for outline in @fields {
    area = Area.between(outline.corner, outline.opposite)
    for cell in area.cells() {
      (earlier, is_inside) = (zones[cell.index()], area.surrounds(cell))

      // Two fields may share a hedge, and nothing else.
      if earlier == :inside_hedge or (earlier == :on_hedge and is_inside) { return false }
      zones[cell.index()] = if is_inside { :inside_hedge } else { :on_hedge }
    }
  }

  untilled = home_farm.untilled()
  for index, ground in @ground {
    if not could_become(untilled.farm.ground[index], zones[index], ground) { return false }
  }

  true
}

// The viewer can't change the yard or the pond, or plant a tree.
table could_become(at_first: Ground, zone: Zone, ground: Ground) -> Bool {
  :yard or :building or :water | :between_fields | _                 => ground == at_first
  :yard or :building or :water | _               | _                 => false
  :wood                        | :between_fields | :wood             => true
  _                            | :between_fields | :meadow or :track => true
  _                            | :on_hedge       | :hedge or :gate   => true
  _                            | :inside_hedge   | :soil             => true
  _                            | _               | _                 => false
}
