const combine = 0
const cart = 1

// Each machine faces east in the row of its own number, with its nose in column 2.
fn lined_up() -> Farm {
  Farm(List.filled_by(fleet_size, y => {
    footprint = Footprint {
      tail: Cell { x: 0, y },
      last: Cell { x: 1, y },
      cell: Cell { x: 2, y },
      next: Cell { x: 3, y },
    }

    (if y == cart { Kind.cart } else { Kind.combine }, footprint)
  }))
}

// The combine has cut 200 kg.
fn with_grain_in_tank() -> Farm {
  var farm = lined_up()
  farm.sow(Cell { x: 2, y: combine }, 200)
  farm.cut(combine)
  farm
}

fn drive_to(edit farm: Farm, id: MachineId, to: Cell) {
  while farm.machines[id].footprint.next != to {
    heading = farm.machines[id].footprint.next.heading_to(to)
    expect farm.drive(id, heading)
  }
}

test "grain goes from the crop to a tank, to a cart and to the silos" {
  var farm = with_grain_in_tank()
  farm.sow(Cell { x: 9, y: 30 }, 800)
  expect farm.pour(combine, cart, 150)
  drive_to(edit farm, cart, yard.past_pit)
  expect farm.tip(cart, 30)
  expect farm.tally() == Tally { standing: 800, in_tanks: 50, in_carts: 120, in_silos: 359_030 }
}

test "nothing is tipped a cell short of the pit" {
  var farm = with_grain_in_tank()
  drive_to(edit farm, combine, Cell { ..yard.past_pit, x: yard.past_pit.x - 1 })
  expect not farm.tip(combine, 30)
  expect farm.tally().in_tanks == 200
}

test "nothing is poured into a cart that's three cells away, or into another combine" {
  var farm = with_grain_in_tank()
  drive_to(edit farm, cart, each(Cell { x: 6, y: 1 }, Cell { x: 3, y: 3 }))
  expect not farm.pour(combine, cart, 150)
  expect not farm.pour(combine, 2, 150)
  expect farm.machines[combine].grain == 200
}

test "a cart can't drive into crop, or brush its corner" {
  var farm = lined_up()
  farm.sow(Cell { x: 4, y: cart }, 200)
  expect not farm.drive(cart, :east)
  expect not farm.drive(cart, :southeast)
  expect farm.drive(cart, :south)
}

test "a hedge stops a cart, and a gate lets it through" {
  var farm = lined_up()
  farm.set_ground(Cell { x: 4, y: cart }, :hedge)
  expect not farm.drive(cart, :east)
  farm.set_ground(Cell { x: 4, y: cart }, :gate)
  expect farm.drive(cart, :east)
}

test "nothing is sown under a cart, or with grain that the silos don't have" {
  var farm = lined_up()
  farm.sow(Cell { x: each(0..4), y: cart }, 200)
  farm.sow(Cell { x: 9, y: 9 }, total_grain + 1)
  expect farm.tally().standing == 0
}
