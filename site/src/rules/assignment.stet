// Sends combines to ripe fields, and seed drills to bare ones.
import ./crop { Plot }
import ./driver { Posting }
import ./field { Field }
import ./joining
import ./machine { Kind, MachineId }
import ./routes { Goal, Survey }
import ./seed
import ./squads
import ./traffic
import ./world { World, ticks_per_second }

// Stubble lies for a while before it's sown again.
const resting_ticks = 40 * ticks_per_second

// Gives each field that's ready for a machine the nearest one that's free, and then fills the
// squads that are short. Both start with the field that has waited longest.
pub fn assign_fields(edit world: World) {
  var budget = seed.review_sowing(edit world), fruitless = List<(Kind, Survey)>()
  by_wait = world.plots.sorted_by(waiting => waiting.stage.waits_from())
  for plot in by_wait {
    kind = machine_needed(world, plot) else continue
    if squads.head_count(world, plot.field) > 0 { continue }
    if free_machines(world, kind).is_empty() { continue }
    if kind == :drill {
      budget.offer_seed(plot.field, () => send_first(edit world, kind, plot.field, edit fruitless))
    } else {
      send_first(edit world, kind, plot.field, edit fruitless)
    }
  }

  for plot in by_wait {
    if plot.stage is :sown(_) and squads.head_count(world, plot.field) > 0 {
      fill_squad(edit world, plot)
    }
  }
}

// Sends a machine to a field that has none, and returns false if none that's free has a way there.
// Fields that are cut off together need only one survey to show it, which is kept in `fruitless`.
fn send_first(
  edit world: World,
  kind: Kind,
  field: Field,
  edit fruitless: List<(Kind, Survey)>,
) -> ignorable Bool {
  way_in = field.way_in()
  if fruitless.any(((sought, tried)) => sought == kind and tried.ticks_from(way_in) is not none) {
    return false
  }

  survey = Survey(world.farm, Goal { cells: [way_in] })
  if send_nearest(edit world, kind, Posting { field }, survey) { return true }
  fruitless.push((kind, survey))
  false
}

fn fill_squad(edit world: World, plot: Plot) {
  while squads.vacancy(world, plot) is some(pass)
      and not free_machines(world, :combine).is_empty() {
    survey = Survey(world.farm, joining.goal(world, plot.field, pass))
    if not send_nearest(edit world, :combine, Posting { field: plot.field, pass }, survey) { break }
  }

  squads.regroup(edit world, plot.field)
}

// Returns false if no machine that's free has a way there.
fn send_nearest(edit world: World, kind: Kind, posting: Posting, survey: Survey) -> Bool {
  drives = free_machines(world, kind)
    .filter_map(id => some((try survey.ticks_from(world.footprint(id).next), id)))
  (_, nearest) = drives.min() else return false
  traffic.send(edit world, nearest, :to_field(posting), survey)
}

fn free_machines(world: World, kind: Kind) -> List<MachineId> {
  world.ids_of(kind).filter(id => can_start_field(world, id))
}

fn machine_needed(world: World, plot: Plot) -> Kind? {
  // Stubble gets no rest if there's much of it, or the combines would soon have nothing to do.
  is_behind = world.plots.count(other => other.stage is :stubble(_)) > 2
  match plot.stage {
    :sown(ready) if world.now >= ready => :combine
    :stubble(since) if is_behind or world.now >= since + resting_ticks => :drill
    else => none
  }
}

// A combine that's more than half full from its last field goes to the silos first.
fn can_start_field(world: World, id: MachineId) -> Bool {
  machine = world.farm.machines[id]
  world.drivers[id].job is :idle | :parking and machine.grain <= machine.room()
}
