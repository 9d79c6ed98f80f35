// Which fields may be sown. Seed only comes back once its whole field has been sown and cut, and
// not at all from behind shut gates. So if the drills started on more than the grain outside those
// would cover, they could wait forever.
//
// Each second, `review_sowing` starts a budget with the sowing that has begun, and then
// `offer_seed` is asked about each field that's waiting for a drill.
import ./crop { Plot, seed_for }
import ./farm { Farm }
import ./field { Field }
import ./grid { Cell, cell_count, straight_headings }
import ./machine { MachineId }
import ./sowing
import ./world { World }
import ./yard

// A field is shut if there's no way into it from the pit. An open one needs the `whole` of its crop
// to be covered, since what it has already is part of the grain in reach. A shut one's isn't, so it
// needs only the `rest`.
type Need = open(Field, whole: Int) | shut(Field, rest: Int)

fn Need.field(self) -> Field {
  match self {
    :open(field, _) | :shut(field, _) => field
  }
}

// How much of the grain in reach a promise sets aside.
fn Need.set_aside(self) -> Int {
  claim self is :open(_, grain) | :shut(_, grain) and result == grain

  match self {
    :open(_, whole) => whole
    :shut(_, rest) => rest
  }
}

// How much of that won't come back at the harvest.
fn Need.shut_in(self) -> Int {
  if self is :shut(_, rest) { rest } else { 0 }
}

// One round of sharing out the grain in reach, which is all that isn't behind shut gates. `largest`
// is the largest need of an open field that this covers, and `next_in_line` is that of the first
// such field that has had to wait.
pub type Budget {
  in_reach: Size,
  needs: List<Need>,
  largest: Int,
  promised: List<Need> = [],
  next_in_line: Int? = none,
}
  // Every sowing that's promised its seed can be finished.
  claim @promised.sum(need => need.set_aside()) <= @in_reach
  // An open field that can be covered still can once the drills that are shut in have had theirs.
  claim every need in @needs {
    if need is :open(_, whole) and whole <= @in_reach { whole <= @largest }
  }
  claim @promised.sum(need => need.shut_in()) + @largest <= @in_reach

// Sowing that has begun has the first call on the seed, starting with the fields that have a drill.
// A gate or an undo may have left too little for it all, and then some is stopped.
pub fn review_sowing(edit world: World) -> Budget {
  var budget = Budget.of(world)
  begun = world.plots
    .filter(plot => is_being_sown(world, plot, budget.need_of(plot.field)))
    .sorted_by(plot => (drill_for(world, plot.field) is none, plot.stage.waits_from()))
  for plot in begun {
    need = budget.need_of(plot.field)
    if budget.allows(need) { budget.promise(need) } else { stop_sowing(edit world, plot, need) }
  }

  budget
}

// Calls `send_drill` if there's seed for a field, and promises that seed if a drill was sent.
pub fn Budget.offer_seed(edit self, field: Field, send_drill: fn() -> Bool) {
  need = @need_of(field)
  if not @allows(need) { return @put_in_line(need) }
  if send_drill() { @promise(need) }
}

// A part-sown field that has lost its drill still counts, as long as another could get to it.
fn is_being_sown(world: World, plot: Plot, need: Need) -> Bool {
  drill_for(world, plot.field) is not none or (is_part_sown(world, plot) and need is :open(_, _))
}

// An open field is cut as it stands, so that its grain comes back. A shut one can be finished
// later.
fn stop_sowing(edit world: World, plot: Plot, need: Need) {
  if drill_for(world, plot.field) is some(drill) {
    world.drivers[drill].stand_down()
    world.drivers[drill].job = :leaving_crop
  }

  if is_part_sown(world, plot) and need is :open(_, _) { sowing.end_sowing(edit world, plot.field) }
}

fn drill_for(world: World, field: Field) -> MachineId? {
  world.ids_of(:drill).first_where(id => world.drivers[id].job.field() == field)
}

// A drill always begins with the first cell.
fn is_part_sown(world: World, plot: Plot) -> Bool {
  plot.stage is :stubble(_) and world.farm.crop_at(plot.field.cell(0, 0)) > 0
}

// ## The budget

fn Budget.new(in_reach: Size, take needs: List<Need>) -> Budget {
  var largest = 0
  for need in needs {
    if need is :open(_, whole) and largest < whole <= in_reach { largest = whole }
  }

  Budget { in_reach, needs, largest }
}

fn Budget.of(world: World) -> Budget {
  is_outside = outside_shut_gates(world.farm)
  var in_reach = world.farm.silos, needs = List<Need>()
  for plot in world.plots {
    field = plot.field
    standing = field.area.cells().sum(cell => world.farm.crop_at(cell))
    if is_outside[field.way_in().index()] {
      needs.push(:open(field, seed_for(field)))
      in_reach += standing
    } else {
      needs.push(:shut(field, seed_for(field) - standing))
    }
  }

  for machine in world.farm.machines {
    if is_outside[machine.footprint.next.index()] { in_reach += machine.grain }
  }

  Budget(in_reach, needs)
}

// For each cell, whether there would be a way to it from the pit if all the crop were cut.
fn outside_shut_gates(farm: Farm) -> List<Bool> {
  var found = List.filled(cell_count, false), frontier: List<Cell> = [yard.past_pit]
  while frontier.pop() is some(cell) {
    for heading in straight_headings {
      next = cell.neighbor(heading) else continue
      if found[next.index()] or farm.ground_at(next).top_speed == 0 { continue }
      found[next.index()] = true
      frontier.push(next)
    }
  }

  found
}

fn Budget.need_of(self, field: Field) -> Need {
  @needs.first_where(need => need.field() == field) else panic("the field is gone")
}

// A field only goes ahead of the next in line if there's enough for both, so that small ones can't
// keep a large one waiting for good.
fn Budget.allows(self, need: Need) -> Bool {
  // An open field that can be covered only ever waits for another open one.
  claim if @needs.has(need) and need is :open(_, whole) and whole <= @in_reach and not result {
    @next_in_line is not none or any other in @promised { other is :open(_, _) }
  }

  kept = match need {
    :open(_, _) => @next_in_line else 0
    :shut(_, _) => @largest
  }

  @promised.has(need)
    or (@promised.sum(other => other.set_aside()) + need.set_aside() <= @in_reach
      and @promised.sum(other => other.shut_in()) + need.set_aside() + kept <= @in_reach)
}

fn Budget.promise(edit self, need: Need) {
  proved require @allows(need)

  if not @promised.has(need) { @promised.push(need) }
}

fn Budget.put_in_line(edit self, need: Need) {
  // A field that's shut or can't be covered holds up no other.
  claim if need is :shut(_, _) or need.set_aside() > @in_reach { identical(self, old self) }

  if @next_in_line is none and need is :open(_, whole) and whole <= @in_reach {
    @next_in_line = whole
  }
}
