// Which fields may be sown. Seed only comes back once its whole field has been sown and cut, and
// not at all from behind shut gates. So if the drills started on more than the grain outside those
// would cover, they could wait forever.
import ./crop { seed_for }
import ./farm { Farm }
import ./field { Field }
import ./grid { Cell, cell_count, straight_headings }
import ./world { World }
import ./yard

// How much of the grain in reach it takes to sow a field whole. A field is shut if there's no way
// into it from the pit.
pub data Need { field: Field, grain: Int, is_shut: Bool }

fn Need.shut_in(self) -> Int {
  if @is_shut { @grain } else { 0 }
}

// One round of sharing out the grain in reach, which is all that isn't behind shut gates. `largest`
// is the largest need of an open field that this covers, and `next_in_line` is that of the first
// such field that has had to wait.
pub type Budget {
  in_reach: Size,
  needs: List<Need>,
  largest: Int,
  promised: List<Need> = [],
  next_in_line: Int? = none,
}
  // Every sowing that's promised its seed can be finished.
  claim @promised.sum(need => need.grain) <= @in_reach
  // An open field that can be covered still can once the drills that are shut in have had theirs.
  claim every need in @needs {
    need.is_shut or need.grain > @in_reach or need.grain <= @largest
  }
  claim @promised.sum(need => need.shut_in()) + @largest <= @in_reach

fn Budget.new(in_reach: Size, take needs: List<Need>) -> Budget {
  var largest = 0
  for need in needs {
    if not need.is_shut and largest < need.grain <= in_reach { largest = need.grain }
  }

  Budget { in_reach, needs, largest }
}

pub fn Budget.of(world: World) -> Budget {
  is_outside = outside_shut_gates(world.farm)
  var in_reach = world.farm.silos, needs = List<Need>()
  for plot in world.plots {
    field = plot.field
    standing = field.area.cells().sum(cell => world.farm.crop_at(cell))
    if is_outside[field.cell_at(0).index()] {
      needs.push(Need { field, grain: seed_for(field), is_shut: false })
      in_reach += standing
    } else {
      needs.push(Need { field, grain: seed_for(field) - standing, is_shut: true })
    }
  }

  for machine in world.farm.machines {
    if is_outside[machine.footprint.next.index()] { in_reach += machine.grain }
  }

  Budget(in_reach, needs)
}

// For each cell, whether there would be a way to it from the pit if all the crop were cut.
fn outside_shut_gates(farm: Farm) -> List<Bool> {
  var found = List.filled(cell_count, false), frontier: List<Cell> = [yard.past_pit]
  while frontier.pop() is some(cell) {
    for heading in straight_headings {
      next = cell.neighbor(heading) else continue
      if found[next.index()] or farm.ground_at(next).top_speed == 0 { continue }
      found[next.index()] = true
      frontier.push(next)
    }
  }

  found
}

pub fn Budget.need_of(self, field: Field) -> Need {
  @needs.first_where(need => need.field == field) else panic("the field is gone")
}

// A field only goes ahead of the next in line if there's enough for both, so that small ones can't
// keep a large one waiting for good.
pub fn Budget.allows(self, need: Need) -> Bool {
  // An open field that can be covered only ever waits for another open one.
  claim if @needs.has(need) and not need.is_shut and need.grain <= @in_reach and not result {
    @next_in_line is not none or any other in @promised { not other.is_shut }
  }

  kept = if need.is_shut { @largest } else { @next_in_line else 0 }
  @promised.has(need)
    or (@promised.sum(other => other.grain) + need.grain <= @in_reach
      and @promised.sum(other => other.shut_in()) + need.grain + kept <= @in_reach)
}

pub fn Budget.promise(edit self, need: Need) {
  proved require @allows(need)

  if not @promised.has(need) { @promised.push(need) }
}

pub fn Budget.put_in_line(edit self, need: Need) {
  // A field that's shut or can't be covered holds up no other.
  claim if need.is_shut or need.grain > @in_reach { identical(self, old self) }

  if @next_in_line is none and not need.is_shut and need.grain <= @in_reach {
    @next_in_line = need.grain
  }
}
